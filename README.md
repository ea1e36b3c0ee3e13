# Links Into the Archive

Volunteers who save vanishing websites need the saved pages to link to one another. This is a TCP server that rewrites the links in pages and style sheets to point at their nearest saved copies, and leaves every other byte alone.

You send it a list of *captures*, each of which is an address and the time at which it was saved. Then you send it pages and style sheets. Each one flows back rewritten, followed by the addresses that nobody has saved yet. The server saves nothing, fetches nothing, and doesn't ask callers who they are.

## Running it

Build the server, and start it:

    stet build
    tmp/main --listen 127.0.0.1:9000

Then, from bash in another terminal, send it two captures and a page:

    exec 3<>/dev/tcp/127.0.0.1/9000
    cat >&3 <<'END'
    capture 1999-01-01 http://example.org/about.html
    capture 2001-06-01 http://example.org/about.html
    page 2001-01-01 http://example.org/news/
    data 60
    <a href="../about.html#us"><img src=logo.gif></a><a href=/x>
    end
    END
    sed '/^done$/q' <&3

The reply is:

    data 158
    <a href="/web/20010601000000/http://example.org/about.html#us"><img src=/web/20010101000000/http://example.org/news/logo.gif></a><a href=http://example.org/x>
    missing http://example.org/news/logo.gif
    missing http://example.org/x
    done

The first link now goes to the nearer of its two captures. The image wasn't captured, so it points to where the archive will have it. The last link wasn't captured either, so it still leads to the live site.

A link into the archive has the form `/web/TIMESTAMP/ADDRESS`. To replace `/web/`, start the server with something like `--archive https://archive.example/web/`.

## The protocol

A caller sends commands, one on each line. What it tells the server belongs to its own connection, so no caller can redirect another's links. Lines end in LF or CR LF. A `DATE` is `20010203040506` or `2001-02-03` in UTC, or an RFC 3339 time.

| Command | Meaning |
|-|-|
| `same STEP` | Says which [spellings of an address](#other-spellings-of-an-address) are the same on this connection. There's no reply. |
| `live HOST` | Says that a host is [in no danger](#sites-that-are-in-no-danger), for the documents after it on this connection. There's no reply. |
| `capture DATE ADDRESS` | Adds a capture to this connection's list, for the documents after it. There's no reply. |
| `page DATE ADDRESS` | Begins an HTML page, with the time and address that it was captured at. |
| `style DATE ADDRESS` | Begins a style sheet, in the same way. |

A document is any number of chunks, and then the line `end`. A chunk is the line `data SIZE`, that many bytes, and a line break. The rewritten document comes back in such chunks while you're still sending, and then one of these follows:

- A line `missing ADDRESS` for each address that found no capture and wasn't left to a live host, in the order first seen, and then `done`.
- `refused REASON`, for a document whose encoding can't be read, that's over a limit, that has an SVG `<style>` whose references are cut up by markup, or in which a new link would end a conditional comment. Throw its chunks away. The connection carries on.

Any other mistake gets `error REASON`, and closes the connection. So a document is only whole once you've read `done`.

### Limits and encodings

A document may be any size, but start reading before you're 64 MiB ahead. These are the limits:

| What | Limit |
|-|-|
| An address | 16 KiB |
| A connection's `same` lines | 100 |
| A connection's `live` lines | 1,000 |
| A connection's `capture` lines | 256 MiB, or some 3 million captures |
| One token: a tag, a comment, a script, a `<style>` element, a `<noscript>` or the like, or a CSS string | 32 MiB |
| One token's references | 1,000,000 |
| The addresses that those resolve to, or their captures' where those are longer, counting repeats | 64 MiB |
| A document's missing addresses | 64 MiB |
| Documents inside `srcdoc`, or inside `data:` URLs | 8 deep |
| A caller's silence | 60 s |
| A connection's memory, past which it's reset | 4 GiB |

Past either limit on a token's references, the reply is `refused a token has too many references`. A rewritten document may be far larger than the one that you sent, since it flows back as it's made.

The server doesn't guess encodings. It refuses UTF-16 and ISO-2022-JP. It also refuses a document where a backslash in a path or in CSS may be half of a character, as in Shift JIS, Big5 and GBK. Convert such documents to UTF-8, and send them again. The address in a command isn't judged, and a backslash in its path is read as a slash, so percent-encode a Shift JIS address.

## What's rewritten

A *reference* is an address that's written in a document, such as a link's or an image's. The server finds references in HTML's attributes and in CSS. A reference that has captures goes to the one that's nearest in time to its document, and keeps its `#fragment`. One that has none is listed as missing, and where it goes depends on its kind:

- An ordinary link, which a reader chooses to follow, leads to the live site. It's made absolute if it was relative.
- Anything that a browser loads by itself points into the archive at its document's own date, so it works once somebody saves it. That covers images, style sheets, scripts, frames, fonts, video, sound and refreshes.

A page or a style sheet inside a `data:` URL is rewritten too if it's loaded, as a frame's is. A `data:` URL in an ordinary link is left alone, since it may be a file to download, and nothing in it loads with the page.

A script may load a picture or a video from an attribute of its own, which is called a lazy attribute. Which ones it reads is a guess, so these are rewritten, and others aren't:

| Attribute | On | Treated as its |
|-|-|-|
| `data-src` | `img`, `script`, `frame`, `iframe`, `layer`, `ilayer`, `embed`, `audio`, `video`, `source`, `track`, `bgsound` | `src` |
| `data-original`, `data-lazy-src` | `img` | `src` |
| `data-srcset` | `img`, `source` | `srcset` |
| `data-lazy-srcset` | `img` | `srcset` |

An `<amp-img>`'s `src` and `srcset` are rewritten too, as an `<img>`'s are. [NOTES.md](NOTES.md) has the finer rules.

## Other spellings of an address

A crawler may have saved `/news/` where the pages link to `/news/index.html`. To have such links find their captures, begin the connection with `same` lines. Two addresses are the same if they're equal after the steps that you asked for. The steps apply once each, in this order, whatever the order of the lines:

| Line | Step |
|-|-|
| `same scheme` | `https` becomes `http`. A port in the address stays. |
| `same www` | One leading `www.` is dropped from the host. |
| `same case` | The path's ASCII letters become lower case, and so does each index NAME. |
| `same index NAME` | The path's last segment is dropped if it's a NAME, leaving its slash. |
| `same slash` | One final slash is dropped from the path. |
| `same without NAME` | Each `&`-separated part of the query that is NAME, or begins `NAME=`, is dropped. Case matters. |

After any `same` line, a last step drops an empty query's `?`. A NAME is 1 to 100 ASCII letters, digits, `.`, `_` or `-`, and several NAMEs take several lines. A `same` line that's malformed, that's the 101st, or that follows a `capture`, `page` or `style` gets `error bad same in command N`.

For example:

    same www
    same index index.html
    same without sid
    capture 2000-01-01 http://www.example.org/news/?sid=1
    page 2001-01-01 http://example.org/
    data 34
    <a href=news/index.html?sid=2#top>
    end

The reply is:

    data 67
    <a href=/web/20000101000000/http://www.example.org/news/?sid=1#top>
    done

- A reference goes to the capture nearest in time among all those of the same address, and a tie goes to the earlier. At one instant its own spelling wins, and otherwise the first address in byte order.
- The link names that capture's own address. A reference that finds no capture keeps its own spelling, and each spelling is listed as missing.
- An image, a frame, a refresh or the like that's the same as its document's own address matches only captures of its own spelling. So a stub at `http://a.org/` that refreshes to `http://www.a.org/` doesn't load itself forever.

## Sites that are in no danger

A page may embed a video or load a script from a large host that nobody is going to save. To let it go on using that host, send `live HOST`, before or after any `same` and `capture` lines:

    live tube.com
    page 2001-01-01 http://example.org/
    data 74
    <iframe src=//www.tube.com/v></iframe><img src=//tube.com/i.gif><a href=x>
    end

The reply is:

    data 118
    <iframe src=//www.tube.com/v></iframe><img src=/web/20010101000000/http://tube.com/i.gif><a href=http://example.org/x>
    missing http://tube.com/i.gif
    missing http://example.org/x
    done

- An address is on a live host if its host is HOST, or ends in a dot and HOST. Its scheme and port don't matter, and nor do `same` lines.
- A reference to such an address still goes to a capture if it finds one. Otherwise it points to the site itself, and isn't listed as missing. It's left as it's written if it's absolute. So is a script, a frame or the like that names a host but no scheme, since an `https` archive would block it as `http`. Any other is made absolute.
- **Images and style sheets are the exception,** since an uncaptured one never points to the live site. They point into the archive and are listed as missing, as on any other host. Links, scripts, frames, video, sound and fonts do go to a live host, and [NOTES.md](NOTES.md) says which is which.
- A `<base>` always points into the archive too, or it would take the links after it to the live host.

A HOST is 1 to 253 ASCII letters, digits, `.` or `-`, in any case. A `live` line that's malformed, or that's the 1,001st, gets `error bad live in command N`.

## What's proved, and what's tested

The server has two jobs: it finds the references in a document, and it replaces them. The first job is only tested, which means that it has been tried on many inputs. Most of the second is proved, which means that the compiler has checked it for every input. `stet prove --thorough` checks the proofs, and `stet test --thorough --scripts` runs the tests. Nothing has been tried in a browser.

### Proved

These rules hold for the references that the server finds, in a document whose reply ends in `done`. They take it on trust that the server has worked out each reference's kind and address rightly.

- **Nothing else changes.** Every byte outside the references comes back once, in order and unchanged, however you cut the document into chunks. The server doesn't say `done` while it still holds any back.
- **A reference goes to its nearest capture.** If it has captures, it's replaced by `/web/TIMESTAMP/ADDRESS` for the one that's nearest in time. A tie goes to the earlier capture, then to the reference's own spelling, and then to the first address in byte order. So the order in which you listed the captures can't decide it.
- **It never goes to a capture of something else.** The capture's address equals the reference's, after the connection's `same` steps. If a document loads its own address, as an image or a frame may, that only goes to a capture of the very same spelling.
- **Images and style sheets never point to the live site.** They point into the archive, captured or not, and whichever hosts are live, and so does a `<base>`. So does a script, a frame or the like, unless its host is live.
- **A live host only affects its own uncaptured references.** On that host or its subdomains, a link, a script, a frame or the like that has no capture points to the site itself. A script, a frame or the like that names that host but no scheme is left as it's written. A reference that has a capture, or that's on another host, goes where it would have gone anyway.
- **A fragment stays.** Only the part of a reference before its first `#` is replaced. That also holds where the `#` is written as an escape, such as `&#35;`, for each layer of escapes that the server undoes.
- **A new link can't break out of the quotes or the `url()` around it.** It has no `#`, quote, space, backslash, parenthesis or angle bracket. It may have a comma or a semicolon, which can split an item of a list such as `srcset`.
- **The missing list is exact.** It has the address of each reference that found no capture, and nothing else. It leaves out a `<base>`, a reference that's left to a live host, and an address that's malformed or over 16 KiB.

The proofs leave two gaps in those rules, which only tests cover:

- **How a new link is escaped is only tested.** In an attribute, each `&` has to become `&amp;`, and a semicolon may have to come first to finish an escape such as `&quot`. The proofs don't say that this is done in the right places, or the right number of times.
- **What becomes of a page or a style sheet inside a `data:` URL is only tested.** Of the addresses that it adds to the missing list, the proofs only say that none was captured in that spelling.

One more rule is checked on every call, and not proved: the replacements are in order and don't overlap. If they weren't, the connection would end without `done`.

### Only tested

- **The server finds every reference, and tells which kind it is.** For that it has to know where SVG, conditional comments, CSS conditions and elements such as `<noscript>` and `<picture>` end, which escapes to undo and what they mean, and that a fragment holds no second reference. A generator writes pages and style sheets along with the exact bytes and the missing list that they should give. It nests `srcset`, `srcdoc`, refreshes, `<noscript>` and the like, SVG and `data:` URLs in each other, with and without live hosts. Malformed documents are compared with a second HTML tokenizer and a second CSS reader.
- **Addresses and dates are read rightly.** That covers resolving an address, picking out its host, telling whether it was written with a scheme or a host, and reading any date that isn't 14 digits, such as one with a fraction of a second.
- **The `same` and `live` lines do what this page says,** in any order. The proof only compares the `same` steps with a second wording of them, so they're also tested on examples, and on addresses that are built from their parts.
- **The right documents are refused,** for their encoding, for a limit, or for a link that would end a comment, and other documents aren't.
- **Chunks make no difference** to which references are found, or to whether and why a document is refused.
- **The protocol works as described.** It reads your captures and documents, and sends back the rewritten bytes and the `missing` lines, in order. Scripts take the built server to its limits on captures, live hosts, tokens, references and missing addresses, and give it a million spellings of one address. The limits on silence and memory belong to Stet's server library, and aren't tested here.
- **The order of the captures costs little time.** A script sends 250,000 captures of one address between pages, in four orders, with and without a `same` line.
- **No page's references cost a caller its captures** by using up its connection's memory. The scripts send pages that grow to 3 GB, and the largest tokens on a connection that's full of captures, with and without a `same` line.

## Known limits

The server isn't a sanitizer. Scripts are left alone, so they can still reach the live site, and so could markup that was written to get past it.

These can leave an image or a style sheet pointing to the live site:
- Internet Explorer's `AlphaImageLoader`, an object's `codebase` and an applet's `archive` aren't read.
- An attribute that only a script reads is left alone, unless it's in the table of lazy attributes above.
- A string that reaches `image-set()` through `var()` isn't seen to be an address.
- XHTML and SVG files are read as HTML, in `data:` URLs too. So XML's own syntax is misread, such as `<title/>`, or an `<?xml-stylesheet?>` with a `>` before the end of its `href`.
- A `data:` URL isn't looked into unless its type is that of CSS, HTML, XHTML, SVG or plain XML.
- The server doesn't follow the tags that a browser ignores or implies, such as a `<script>` in a `<frameset>`, or a `</tbody>` that closes SVG though there was no `<tbody>`. It only remembers 256 open elements.
- An address or an attribute that runs past the end of a `<noscript>` or the like is missed, though a browser that reads what's in there would use it.
- An address's ending, such as `.png`, isn't looked at. So a frame, or an object with no `type`, can show a picture from a live host.
- On a live host, an image is taken for a font if markup cuts up an SVG `<style>` so that a part of it seems to begin with `src:`, as in `--a<!---->src:url(…)`.

These can keep a rewritten page from working:
- An `integrity` attribute stays, so a browser rejects a style sheet that has one once rewriting has changed that sheet's bytes.
- A `Content-Security-Policy` in a `<meta>` stays, and may block the archive's images.
- A browser can't resolve a path against a `data:` URL, so a `/web/` link inside one only works if `--archive` names a host.
- A new link can split an item of a list, and that picture is then lost. In a `srcset` it does so if it ends in a comma, as a capture of `a?sid=2,` does, and in an SVG animation's `values` if it has a semicolon. The page isn't refused.
- A script that follows SVG has its text rewritten if only an implied tag closes that SVG.

These can give a reference the wrong address, or the wrong capture:
- A stray `%` is escaped, so `?q=%u4e2d` becomes `?q=%25u4e2d`.
- A template's `{{url}}` is taken for an address.
- More columns in a `capture` line become part of its address.
- A Latin-1 `café` doesn't find the capture `caf%C3%A9`. In Shift JIS, `%83%40` isn't the same as `%83@`, and `same case` can take two different characters for one.
- A host such as `a+b.org` counts as malformed.
