# Reviews

## 2027-01-07, at 42c4da0

Two small bugs, both about `data-src` and live hosts. I saw no panic, lost byte, wrong capture or slow case.

### What I tried
All of it was against the built server, and none in a browser.
- 12,000 generated pages against a separate model of `same`, `live`, ties and the missing list, with captures and live hosts added between pages. All agreed.
- 600,000 malformed pages and style sheets, whole and in chunks of 1 or 3 bytes. The chunks made no difference.
- 276 real pages, style sheets and SVG files, whose 41,000 links and sources I compared with Python's reading of them.
- Some 60 pages by hand: text that looks like a reference, nested documents, odd hosts and escapes, and the gaps in NOTES.md. Also the edges of dates, addresses, chunks and `live` lines.
- 34 documents of up to 40 MB that were built to be slow. The slowest took 6.4 s.
- A slow reader, a slow sender, silence, a half-closed connection, a document cut short, 60 MB sent before reading, 3,000 idle strangers, five callers with 3 million captures each, and a stop in mid-document.

### Bugs
Each page here and below is sent as `page 2001-01-01 http://a.org/d/p.html`.

**1. An uncaptured image in a `<picture>` points to a live host, and isn't listed.** Send `live cdn.net`, and then:

    <picture><source media="(min-width:600px)" data-src=//cdn.net/big.jpg><img data-src=//cdn.net/small.jpg></picture>

- Right: `data-src=/web/20010101000000/http://cdn.net/big.jpg`, with both pictures listed as missing. SPEC.md and rule 4 say that an uncaptured image never points to the live site. The markup says that this is an image, and NOTES.md only lets the sources of sound or video go live.
- Seen: `data-src=http://cdn.net/big.jpg`, and only `small.jpg` is listed. It's the same with `src`. It's right with `type=image/jpeg` on the `<source>`, or with no `live` line.
- A browser only reads such a `<source>`'s `srcset`, so it takes a script, such as a lazy loader, to load the picture.

**2. The `data-src` of a video, a script or an `<embed>` is ignored.** Send `live a.org`, and then:

    <video data-src=v.mp4></video><script data-src=j.js></script><embed data-src=e.swf><iframe data-src=f.html></iframe>

- Right: all four are made absolute, as in `data-src=http://a.org/d/v.mp4`. NOTES.md says that "the `src` or `data-src` of a script, a frame, a layer, an `<embed>`, or sound or video" points to the site itself.
- Seen: only the `<iframe>`'s is. The others stay relative, so they lead into the archive. The video's is also left alone after `capture 2000-01-01 http://a.org/d/v.mp4`.
- NOTES.md may just promise more than was meant.

### For the owner to decide
These look deliberate, but could hurt a user. Each reply ends in `done`.
1. **Images and style sheets on a live host.** After `live cdn.net`, `<link rel=stylesheet href=//cdn.net/b.css>` points into the archive and is listed. TICKET.md says otherwise, and SPEC.md agrees with the program. The page has no styles until somebody saves that sheet. This is the open question in NOTES.md.
2. **Accents in a Latin-1 page.** With `caf%C3%A9.html` captured, `<a href="café.html">` in Latin-1 becomes `http://a.org/d/caf%E9.html`, which is listed as missing. Today's browsers ask for the first spelling, so the link misses its capture and names another address.
3. **XHTML's empty elements.** After `<script src=j.js />` or `<title/>`, nothing is rewritten or listed up to the next such end tag, which may be the whole page. `<img src=http://a.org/i.gif>` stays live there. That's right for a page that's served as HTML, and wrong for one that's served as XML.
4. **A link before the `<base>`.** In `<a href=x.html><base href=http://b.org/q/>`, the link becomes `http://a.org/d/x.html`. In a browser it led to `http://b.org/q/x.html`.
5. **Links inside a `data:` URL, with the default archive.** With `http://a.org/x` captured, the link in `<iframe src="data:text/html,<a href=http://a.org/x>">` becomes `/web/…`. By the URL standard, a path can't be resolved against a `data:` URL, so that link is dead unless `--archive` names a host. Neither README.md nor NOTES.md says so.
6. **A style sheet with `integrity`** keeps it, so a browser rejects the rewritten sheet.
7. **Images that stay live, and aren't listed:** `AlphaImageLoader(src='http://a.org/i.png')`, which was common on old sites, and a string that reaches `image-set()` through `var()`. On a live host, so does `<object data=//cdn.net/a.gif>`.
8. **An object's `codebase`.** `<object codebase=http://b.org/m/ data=x.swf>` is pointed at, and lists, `http://a.org/d/x.swf`. The browsers that it was written for loaded `http://b.org/m/x.swf`.
9. **An image on an odd host is lost.** `<img src=http://a+b.org/i.gif>` becomes `<img src=/web/invalid>` and isn't listed, so nothing in the reply says what it was.
