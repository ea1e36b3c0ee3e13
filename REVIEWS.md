# Reviews

## 2027-01-07, at 42c4da0

Two small bugs, both about `data-src` and live hosts. I saw no panic, lost byte, wrong capture or slow case.

### What I tried
All of it was against the built server, and none in a browser.
- 12,000 generated pages against a separate model of `same`, `live`, ties and the missing list, with captures and live hosts added between pages. All agreed.
- 600,000 malformed pages and style sheets, whole and in chunks of 1 or 3 bytes. The chunks made no difference.
- 276 real pages, style sheets and SVG files, whose 41,000 links and sources I compared with Python's reading of them.
- Some 60 pages by hand: text that looks like a reference, nested documents, odd hosts and escapes, and the gaps in NOTES.md. Also the edges of dates, addresses, chunks and `live` lines.
- 34 documents of up to 40 MB that were built to be slow. The slowest took 6.4 s.
- A slow reader, a slow sender, silence, a half-closed connection, a document cut short, 60 MB sent before reading, 3,000 idle strangers, five callers with 3 million captures each, and a stop in mid-document.

### Bugs
Each page here and below is sent as `page 2001-01-01 http://a.org/d/p.html`.

**1. An uncaptured image in a `<picture>` points to a live host, and isn't listed.** Send `live cdn.net`, and then:

    <picture><source media="(min-width:600px)" data-src=//cdn.net/big.jpg><img data-src=//cdn.net/small.jpg></picture>

- Right: `data-src=/web/20010101000000/http://cdn.net/big.jpg`, with both pictures listed as missing. SPEC.md and rule 4 say that an uncaptured image never points to the live site. The markup says that this is an image, and NOTES.md only lets the sources of sound or video go live.
- Seen: `data-src=http://cdn.net/big.jpg`, and only `small.jpg` is listed. It's the same with `src`. It's right with `type=image/jpeg` on the `<source>`, or with no `live` line.
- A browser only reads such a `<source>`'s `srcset`, so it takes a script, such as a lazy loader, to load the picture.

**2. The `data-src` of a video, a script or an `<embed>` is ignored.** Send `live a.org`, and then:

    <video data-src=v.mp4></video><script data-src=j.js></script><embed data-src=e.swf><iframe data-src=f.html></iframe>

- Right: all four are made absolute, as in `data-src=http://a.org/d/v.mp4`. NOTES.md says that "the `src` or `data-src` of a script, a frame, a layer, an `<embed>`, or sound or video" points to the site itself.
- Seen: only the `<iframe>`'s is. The others stay relative, so they lead into the archive. The video's is also left alone after `capture 2000-01-01 http://a.org/d/v.mp4`.
- NOTES.md may just promise more than was meant.

### For the owner to decide
These look deliberate, but could hurt a user. Each reply ends in `done`.
1. **Images and style sheets on a live host.** After `live cdn.net`, `<link rel=stylesheet href=//cdn.net/b.css>` points into the archive and is listed. TICKET.md says otherwise, and SPEC.md agrees with the program. The page has no styles until somebody saves that sheet. This is the open question in NOTES.md.
2. **Accents in a Latin-1 page.** With `caf%C3%A9.html` captured, `<a href="café.html">` in Latin-1 becomes `http://a.org/d/caf%E9.html`, which is listed as missing. Today's browsers ask for the first spelling, so the link misses its capture and names another address.
3. **XHTML's empty elements.** After `<script src=j.js />` or `<title/>`, nothing is rewritten or listed up to the next such end tag, which may be the whole page. `<img src=http://a.org/i.gif>` stays live there. That's right for a page that's served as HTML, and wrong for one that's served as XML.
4. **A link before the `<base>`.** In `<a href=x.html><base href=http://b.org/q/>`, the link becomes `http://a.org/d/x.html`. In a browser it led to `http://b.org/q/x.html`.
5. **Links inside a `data:` URL, with the default archive.** With `http://a.org/x` captured, the link in `<iframe src="data:text/html,<a href=http://a.org/x>">` becomes `/web/…`. By the URL standard, a path can't be resolved against a `data:` URL, so that link is dead unless `--archive` names a host. Neither README.md nor NOTES.md says so.
6. **A style sheet with `integrity`** keeps it, so a browser rejects the rewritten sheet.
7. **Images that stay live, and aren't listed:** `AlphaImageLoader(src='http://a.org/i.png')`, which was common on old sites, and a string that reaches `image-set()` through `var()`. On a live host, so does `<object data=//cdn.net/a.gif>`.
8. **An object's `codebase`.** `<object codebase=http://b.org/m/ data=x.swf>` is pointed at, and lists, `http://a.org/d/x.swf`. The browsers that it was written for loaded `http://b.org/m/x.swf`.
9. **An image on an odd host is lost.** `<img src=http://a+b.org/i.gif>` becomes `<img src=/web/invalid>` and isn't listed, so nothing in the reply says what it was.

## 2027-01-07, a second review, at d53d55a

Two more small bugs: a page in a link's `data:` URL isn't rewritten, and one order of captures is slow. I saw no panic or lost reply. The code hasn't changed since the first review, so its bugs stand.

### What I tried
All of it was against the built server, and none in a browser. What's said of browsers here is from the standards.
- 300,000 generated references against a separate model of the URL standard and the one spelling, 159,000 Unicode characters in a host against Python's `idna`, and every named character reference with four endings. All agreed.
- Some 50 pages by hand: templates, typos in CSS, unclosed SVG, comments inside conditional comments, Shift JIS and `data:` URLs. Also leap seconds, time zones, odd `capture` lines and odd values of `--archive`.
- 900,000 small documents sent before reading, and a bad line after up to 200,000 documents with 34 MB still to come. Every reply arrived, and so did the error.
- 32 callers at once with different captures and refused documents, while 16 others reset 3,200 connections in mid-document. Each of the 32 got its own answers.
- Captures sent between pages in three orders, and 256 MiB of captures outside ASCII, up to the limit and one past it.
- How long other callers wait during 19 large documents that were built to be slow. The longest wait was 3.5 s.

### Bugs
Pages are sent as in the first review, unless a bug says otherwise.

**1. A page in a link's `data:` URL isn't rewritten, so its image stays live and isn't listed.**

    <a target=main href="data:text/html,<img src=http://a.org/i.gif>">x</a><iframe name=main></iframe>

- Right: the URL is written again in base64, with the image in the archive, and `http://a.org/i.gif` is listed. NOTES.md says that a page inside a `data:` URL "is rewritten too", and its known limits don't have this case. Rule 4 says that the image never points to the live site.
- Seen: the page comes back unchanged, with nothing missing, and `done`. A capture of the image isn't used either. The same URL in an `<iframe src>` is rewritten.
- The image only loads once a reader follows the link. If links are meant to be left alone, it's NOTES.md that's wrong.

**2. Captures of one address take quadratic time, if they come newest first and between pages.** For each of 250,000 times an hour apart, newest first, send:

    capture TIME http://a.org/
    page TIME http://a.org/
    data 10
    <a href=/>
    end

- Right: a few seconds. It's 24 MB, well within the limits, and the same lines take 3.6 s oldest first.
- Seen: 90 s. At 80,000 it's 6.7 s against 1.3 s, and a shuffled order is as slow.
- It takes an address with very many captures. At 10,000 it's only 0.2 s.

### For the owner to decide
These look deliberate, but could hurt a user. Each reply ends in `done`.
1. **A live script under an `https` archive.** With `--archive https://archive.example/web/` and `live cdn.net`, `<script src=//cdn.net/j.js>` gets `http://cdn.net/j.js`, as the ticket's case 2 has it. A browser blocks that as mixed content, so the menus still don't open. As it was written, it would have loaded.
2. **Shift JIS file names.** README.md says to percent-encode such an address, but the capture `http://a.org/d/%83%40.gif` isn't found for `<img src="ァ.gif">`, which is listed as `%83@.gif`. After `same case`, `ア.gif` (`83 41`) goes to a nearer capture of `ヂ.gif` (`83 61`), which is another picture.
3. **A stray `%`.** `<a href="s.asp?q=%u4e2d">`, as JavaScript's `escape()` wrote it, is linked to and listed as `s.asp?q=%25u4e2d`. A browser would have sent it as it was, so a server that reads `%u` now gets another query.
4. **Templates.** `<a href="{{url}}">` becomes `http://a.org/d/%7B%7Burl%7D%7D`, and is listed. A script such as AngularJS can no longer fill it in. It's the same for `<img src="{{pic}}">`.
5. **More columns in a `capture` line.** `capture 2001-01-01 http://a.org/d/i.gif 200 image/gif` gets no error. The columns become part of the address, so `i.gif` is listed as missing.
6. **A script after unclosed SVG is changed.** In `<span><p>a<div></div><svg></span><script>w("<img src=x>")</script>`, the `x` in the script is rewritten and listed. A browser has left the SVG by then. NOTES.md names implied tags as a limit, but only as one that leaves an image live.
7. **More images that stay live, and aren't listed:** the `srcset` of an `<amp-img>`, and an `<img>`'s `data-original` or `data-lazy-src`. Each takes a script to load it.
8. **A `<meta>` with a `Content-Security-Policy`,** such as `img-src http://a.org`, is kept. So a browser blocks the images once they point into the archive.
