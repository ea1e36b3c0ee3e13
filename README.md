# Links Into the Archive

A TCP server that rewrites the links in pages and style sheets to point at their nearest saved copies, and leaves every other byte alone. You send it a list of captures, and then documents. Each one flows back rewritten, followed by the addresses that nobody has saved yet.

## Running it

    stet build
    tmp/main --listen 127.0.0.1:9000

Links point to `/web/TIMESTAMP/ADDRESS`. To replace `/web/`, pass something like `--archive https://archive.example/web/`. The server saves nothing, fetches nothing, and doesn't ask callers who they are.

Try it from bash:

    exec 3<>/dev/tcp/127.0.0.1/9000
    cat >&3 <<'END'
    capture 1999-01-01 http://example.org/about.html
    capture 2001-06-01 http://example.org/about.html
    page 2001-01-01 http://example.org/news/
    data 60
    <a href="../about.html#us"><img src=logo.gif></a><a href=/x>
    end
    END
    sed '/^done$/q' <&3

The reply is:

    data 158
    <a href="/web/20010601000000/http://example.org/about.html#us"><img src=/web/20010101000000/http://example.org/news/logo.gif></a><a href=http://example.org/x>
    missing http://example.org/news/logo.gif
    missing http://example.org/x
    done

The image wasn't captured, so it points to where the archive will have it. The last link wasn't either, so it still leads to the live site. [NOTES.md](NOTES.md) has the finer rules.

A script may load a picture or a video from an attribute of its own. Which ones it reads is a guess, so these are rewritten, and others aren't:

| Attribute | On | Treated as its |
|-|-|-|
| `data-src` | `img`, `script`, `frame`, `iframe`, `layer`, `ilayer`, `embed`, `audio`, `video`, `source`, `track`, `bgsound` | `src` |
| `data-original`, `data-lazy-src` | `img` | `src` |
| `data-srcset` | `img`, `source` | `srcset` |
| `data-lazy-srcset` | `img` | `srcset` |

An `<amp-img>`'s `src` and `srcset` are rewritten too, as an `<img>`'s are.

A `data:` URL in an ordinary link is left alone, since it may be a file to download, and nothing in it loads with the page. One that's loaded, such as a frame's, is rewritten.

## The protocol

Lines end in LF or CR LF. A `DATE` is `20010203040506` or `2001-02-03` in UTC, or an RFC 3339 time.

| Command | Meaning |
|-|-|
| `same STEP` | Says which [spellings of an address](#other-spellings-of-an-address) are the same on this connection. There's no reply. |
| `live HOST` | Says that a host is [in no danger](#sites-that-are-in-no-danger), for the documents after it on this connection. There's no reply. |
| `capture DATE ADDRESS` | Adds a capture to this connection's list, for the documents after it. There's no reply. |
| `page DATE ADDRESS` | Begins an HTML page, with the time and address that it was captured at. |
| `style DATE ADDRESS` | Begins a style sheet, in the same way. |

A document is any number of chunks, and then the line `end`. A chunk is the line `data SIZE`, that many bytes, and a line break. The rewritten document comes back in such chunks while you're still sending, and then one of these follows:

- A line `missing ADDRESS` for each address that found no capture and wasn't left to a live host, in the order first seen, and then `done`.
- `refused REASON`, for a document whose encoding can't be read, that's over a limit, that has an SVG `<style>` whose references are cut up by markup, or in which a new link would end a conditional comment. Throw its chunks away. The connection carries on.

Any other mistake gets `error REASON`, and closes the connection. So a document is only whole once you've read `done`.

A document may be any size, but start reading before you're 64 MiB ahead. These are the limits:

| What | Limit |
|-|-|
| An address | 16 KiB |
| A connection's `same` lines | 100 |
| A connection's `live` lines | 1,000 |
| A connection's `capture` lines | 256 MiB, or some 3 million captures |
| One token: a tag, a comment, a script, a `<style>` element, a `<noscript>` or the like, or a CSS string | 32 MiB |
| One token's references | 1,000,000 |
| The addresses that those resolve to, or their captures' where those are longer, counting repeats | 64 MiB |
| A document's missing addresses | 64 MiB |
| Documents inside `srcdoc`, or inside `data:` URLs | 8 deep |
| A caller's silence | 60 s |
| A connection's memory, past which it's reset | 4 GiB |

Past either limit on a token's references, the reply is `refused a token has too many references`. A rewritten document may be far larger than the one that you sent, since it flows back as it's made.

The server doesn't guess encodings. It refuses UTF-16 and ISO-2022-JP. It also refuses a document where a backslash in a path or in CSS may be half of a character, as in Shift JIS, Big5 and GBK. Convert such documents to UTF-8, and send them again. The address in a command isn't judged, and a backslash in its path is read as a slash, so percent-encode a Shift JIS address.

## Other spellings of an address

A crawler may have saved `/news/` where the pages link to `/news/index.html`. To have such links find their captures, begin the connection with `same` lines. Two addresses are the same if they're equal after the steps that you asked for. The steps apply once each, in this order, whatever the order of the lines:

| Line | Step |
|-|-|
| `same scheme` | `https` becomes `http`. A port in the address stays. |
| `same www` | One leading `www.` is dropped from the host. |
| `same case` | The path's ASCII letters become lower case, and so does each index NAME. |
| `same index NAME` | The path's last segment is dropped if it's a NAME, leaving its slash. |
| `same slash` | One final slash is dropped from the path. |
| `same without NAME` | Each `&`-separated part of the query that is NAME, or begins `NAME=`, is dropped. Case matters. |

After any `same` line, a last step drops an empty query's `?`. A NAME is 1 to 100 ASCII letters, digits, `.`, `_` or `-`, and several NAMEs take several lines. A `same` line that's malformed, that's the 101st, or that follows a `capture`, `page` or `style` gets `error bad same in command N`.

For example:

    same www
    same index index.html
    same without sid
    capture 2000-01-01 http://www.example.org/news/?sid=1
    page 2001-01-01 http://example.org/
    data 34
    <a href=news/index.html?sid=2#top>
    end

The reply is:

    data 67
    <a href=/web/20000101000000/http://www.example.org/news/?sid=1#top>
    done

- A reference goes to the capture nearest in time among all those of the same address, and a tie goes to the earlier. At one instant its own spelling wins, and otherwise the first address in byte order.
- The link names that capture's own address. A reference that finds no capture keeps its own spelling, and each spelling is listed as missing.
- An image, a frame, a refresh or the like that's the same as its document's own address matches only captures of its own spelling. So a stub at `http://a.org/` that refreshes to `http://www.a.org/` doesn't load itself forever.

## Sites that are in no danger

A page may embed a video or load a script from a large host that nobody is going to save. To let it go on using that host, send `live HOST`, before or after any `same` and `capture` lines:

    live tube.com
    page 2001-01-01 http://example.org/
    data 74
    <iframe src=//www.tube.com/v></iframe><img src=//tube.com/i.gif><a href=x>
    end

The reply is:

    data 118
    <iframe src=//www.tube.com/v></iframe><img src=/web/20010101000000/http://tube.com/i.gif><a href=http://example.org/x>
    missing http://tube.com/i.gif
    missing http://example.org/x
    done

- An address is on a live host if its host is HOST, or ends in a dot and HOST. Its scheme and port don't matter, and nor do `same` lines.
- A reference to such an address still goes to a capture if it finds one. Otherwise it points to the site itself, and isn't listed as missing. It's left as it's written if it's absolute. So is a script, a frame or the like that names a host but no scheme, since an `https` archive would block it as `http`. Any other is made absolute.
- **Images and style sheets are the exception,** since an uncaptured one never points to the live site. They point into the archive and are listed as missing, as on any other host. Links, scripts, frames, video, sound and fonts do go to a live host, and [NOTES.md](NOTES.md) says which is which.
- A `<base>` always points into the archive too, or it would take the links after it to the live host.

A HOST is 1 to 253 ASCII letters, digits, `.` or `-`, in any case. A `live` line that's malformed, or that's the 1,001st, gets `error bad live in command N`.

## What's proved, and what's tested

A reference is an address that's written in a document, such as a link's or an image's. The rules below are proved for the references that the server finds, in a document that ends in `done`. That it finds them all, tells which kind each is, and resolves its address rightly is only tested.

Proved:
- **Other bytes.** Every byte outside the references comes back once, in order and unchanged, however the document is cut into chunks. The server doesn't say `done` while it still holds any back.
- **The nearest capture.** If a reference's address was captured, in any spelling that the next rule allows, it's replaced by `/web/TIMESTAMP/ADDRESS` for the capture that's nearest in time. A tie goes to the earlier capture, then to the reference's own spelling, and then to the first address in byte order. So the order of the captures can't decide it.
- **The same address.** A reference only goes to a capture whose address equals its own, after the connection's `same` steps. An image, a frame or the like of the document's own address only goes to a capture of its own spelling.
- **Nothing live.** An image, a style sheet or a `<base>` always points into the archive, captured or not, and whichever hosts are live. So does a script, a frame or the like, unless its host is live.
- **Live hosts.** On a live host or its subdomains, a link, a script, a frame or the like that finds no capture points to the site itself. A script, a frame or the like that names that host but no scheme is left as it's written. Live hosts make no difference to a reference that finds a capture, or that's on any other host.
- **Fragments.** The part of a reference that's replaced stops at its first `#`, so the fragment stays. Where the reference has escapes, such as `&#35;`, that's proved for each layer of them. That the right layers are undone, and that no second reference is found inside a fragment, is only tested.
- **New links.** No new link has a `#`, a quote, a space, a backslash, a parenthesis or an angle bracket, so none can end the attribute, string or `url()` around it. One may have a comma or a semicolon, which can split an item of a list such as `srcset`.
- **The missing list.** It has the address of each reference that found no capture, and nothing else. It leaves out a `<base>`, a reference that's left to a live host, and an address that's malformed or over 16 KiB.

These rules share two more gaps, which are only tested:
- **Escaping a new link.** In an attribute, each `&` is escaped, and a semicolon may come first to finish an escape such as `&quot`. The proofs don't say that this is done in the right places, or the right number of times.
- **A page or a style sheet inside a `data:` URL.** The proofs don't say what's written in its place. Of what it adds to the missing list, they only say that none of it was captured in that spelling.

Checked on every call: that the replacements are in order and don't overlap. If they weren't, the connection would end without `done`.

Only tested:
- **Finding the references,** telling images and style sheets from links and from the other things that are loaded, where SVG, conditional comments, CSS conditions and elements such as `<noscript>` and `<picture>` end, and what each escape means. Generated pages and style sheets must come out as exactly the bytes and the missing list that were built along with them, with `srcset`, `srcdoc`, refreshes, fallbacks, SVG and `data:` URLs nested in each other, and with or without live hosts. Malformed ones are compared with a second HTML tokenizer and a second CSS reader. Nothing has been checked in a browser.
- **What the `same` and `live` lines mean:** that the steps and hosts are the ones that you asked for, in any order, and what each step does. The proof only compares the steps with a second wording of them, so they're also tested on examples, and on addresses that are built from their parts.
- **Refusing** a document for its encoding, for a limit, or for a link that would end a comment, and that other documents aren't refused.
- **That chunks make no difference** to which references are found, or to whether and why a document is refused.
- **Resolving addresses,** picking out their hosts, telling whether one was written with a scheme or a host, and reading any date that isn't 14 digits, such as one with a fraction of a second.
- **The protocol,** which reads your captures and documents, and sends back the rewritten bytes and the `missing` lines, in order. Scripts take the built server to its limits on captures, live hosts, tokens, references and missing addresses, and give it a million spellings of one address. The limits on silence and memory are the listener's, and aren't tested here.
- **That the order of the captures costs little time.** A script sends 250,000 of one address between pages, in four orders, with and without a `same` line.
- **That no page's references cost a caller its captures.** The scripts send pages that grow to 3 GB, and the largest tokens on a connection that's full of captures, with and without a `same` line.

## Known limits

The server isn't a sanitizer. Scripts are left alone, so they can still reach the live site, and so could markup that was written to get past it.

These can leave an image or a style sheet pointing to the live site:
- Internet Explorer's `AlphaImageLoader`, an object's `codebase` and an applet's `archive` aren't read.
- An attribute that only a script reads is left alone, unless it's in the table of lazy attributes above.
- A string that reaches `image-set()` through `var()` isn't seen to be an address.
- XHTML and SVG files are read as HTML, in `data:` URLs too. So XML's own syntax is misread, such as `<title/>`, or an `<?xml-stylesheet?>` with a `>` before the end of its `href`.
- A `data:` URL isn't looked into unless its type is that of CSS, HTML, XHTML, SVG or plain XML.
- The server doesn't follow the tags that a browser ignores or implies, such as a `<script>` in a `<frameset>`, or a `</tbody>` that closes SVG though there was no `<tbody>`. It only remembers 256 open elements.
- An address or an attribute that runs past the end of a `<noscript>` or the like is missed, though a browser that reads what's in there would use it.
- An address's ending, such as `.png`, isn't looked at. So a frame, or an object with no `type`, can show a picture from a live host.
- On a live host, an image is taken for a font if markup cuts up an SVG `<style>` so that a part of it seems to begin with `src:`, as in `--a<!---->src:url(…)`.

These can keep a rewritten page from working:
- An `integrity` attribute stays, so a browser rejects a style sheet that has one once rewriting has changed that sheet's bytes.
- A `Content-Security-Policy` in a `<meta>` stays, and may block the archive's images.
- A browser can't resolve a path against a `data:` URL, so a `/web/` link inside one only works if `--archive` names a host.
- A new link can split an item of a list, and that picture is then lost. In a `srcset` it does so if it ends in a comma, as a capture of `a?sid=2,` does, and in an SVG animation's `values` if it has a semicolon. The page isn't refused.
- A script that follows SVG has its text rewritten if only an implied tag closes that SVG.

These can give a reference the wrong address, or the wrong capture:
- A stray `%` is escaped, so `?q=%u4e2d` becomes `?q=%25u4e2d`.
- A template's `{{url}}` is taken for an address.
- More columns in a `capture` line become part of its address.
- A Latin-1 `café` doesn't find the capture `caf%C3%A9`. In Shift JIS, `%83%40` isn't the same as `%83@`, and `same case` can take two different characters for one.
- A host such as `a+b.org` counts as malformed.
