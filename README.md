# Links Into the Archive

A TCP server that rewrites the links in pages and style sheets to point at their nearest saved copies, and leaves every other byte alone. You send it a list of captures, and then documents. Each one flows back rewritten, followed by the addresses that nobody has saved yet.

## Running it

    stet build
    tmp/main --listen 127.0.0.1:9000

Links point to `/web/TIMESTAMP/ADDRESS`. To replace `/web/`, pass something like `--archive https://archive.example/web/`. The server saves nothing, fetches nothing, and doesn't ask callers who they are.

Try it from bash:

    exec 3<>/dev/tcp/127.0.0.1/9000
    cat >&3 <<'END'
    capture 1999-01-01 http://example.org/about.html
    capture 2001-06-01 http://example.org/about.html
    page 2001-01-01 http://example.org/news/
    data 60
    <a href="../about.html#us"><img src=logo.gif></a><a href=/x>
    end
    END
    sed '/^done$/q' <&3

The reply is:

    data 158
    <a href="/web/20010601000000/http://example.org/about.html#us"><img src=/web/20010101000000/http://example.org/news/logo.gif></a><a href=http://example.org/x>
    missing http://example.org/news/logo.gif
    missing http://example.org/x
    done

The image wasn't captured, so it points to where the archive will have it. The last link wasn't either, so it still leads to the live site. [NOTES.md](NOTES.md) has the finer rules.

An `integrity` attribute is left as it is, so a browser rejects a style sheet that has one once rewriting has changed that sheet's bytes.

## The protocol

Lines end in LF or CR LF. A `DATE` is `20010203040506` or `2001-02-03` in UTC, or an RFC 3339 time.

| Command | Meaning |
|-|-|
| `capture DATE ADDRESS` | Adds a capture to this connection's list, for the documents after it. There's no reply. |
| `page DATE ADDRESS` | Begins an HTML page, with the time and address that it was captured at. |
| `style DATE ADDRESS` | Begins a style sheet, in the same way. |

A document is any number of chunks, and then the line `end`. A chunk is the line `data SIZE`, that many bytes, and a line break. The rewritten document comes back in such chunks while you're still sending, and then one of these follows:

- A line `missing ADDRESS` for each uncaptured address, in the order first seen, and then `done`.
- `refused REASON`, for a document whose encoding can't be read, that's over a limit, that has an SVG `<style>` whose references are cut up by markup, or in which a new link would end a conditional comment. Throw its chunks away. The connection carries on.

Any other mistake gets `error REASON`, and closes the connection. So a document is only whole once you've read `done`.

A document may be any size, but start reading before you're 64 MiB ahead. These are the limits:

| What | Limit |
|-|-|
| An address | 16 KiB |
| A connection's `capture` lines | 256 MiB, or some 3 million captures |
| One token: a tag, a comment, a script, a `<style>` element, a `<noscript>` or the like, or a CSS string | 32 MiB |
| One token's references | 1,000,000 |
| The addresses that those resolve to, counting repeats | 64 MiB |
| A document's missing addresses | 64 MiB |
| Documents inside `srcdoc`, or inside `data:` URLs | 8 deep |
| A caller's silence | 60 s |
| A connection's memory, past which it's reset | 4 GiB |

Past either limit on a token's references, the reply is `refused a token has too many references`. A rewritten document may be far larger than the one that you sent, since it flows back as it's made.

The server doesn't guess encodings. It refuses UTF-16 and ISO-2022-JP. It also refuses a document where a backslash in a path or in CSS may be half of a character, as in Shift JIS, Big5 and GBK. Convert such documents to UTF-8, and send them again.

## What's proved, and what's tested

The proofs begin with the references that a scanner has found and resolved, and end with the bytes that the rewriter returns. They're about documents that aren't refused, and calls that don't panic.

Proved:
- **Other bytes.** However a document is cut into chunks, the rewriter returns every byte outside the references once, in order and unchanged. The server doesn't say `done` while the rewriter still holds any.
- **The nearest capture.** Each reference to a captured address is replaced by the archive, the 14 digits of the capture nearest in time, a slash and that address, with any `&` escaped in HTML. Here and below, a semicolon may come first to finish an escape such as `&quot`, and spotting those is only tested. A tie goes to the earlier capture.
- **Nothing live.** Each reference that was found to be an image, a style sheet or a base is replaced by text that begins with the archive, captured or not.
- **Fragments.** The part of a reference that's replaced stops at its first `#`. In the document's own bytes, it stops where that `#` is written, or where the escape that stands for it begins. That's proved for each layer of escapes, and the scanners are proved to end such a reference at a `#`, `&` or `\`. That they undo the right layers, and find no second reference inside a fragment, is only tested.
- **New links.** No new link has a `#`, a quote, a space, a backslash, a parenthesis or an angle bracket, so none can take in its fragment or end the attribute, string or `url()` around it. It may have a comma or a semicolon, so that says nothing about lists such as `srcset`. It may also end in `--`, and that none ends a comment is only tested.
- **The missing list.** It has each uncaptured address that was found, other than a base, and no captured one. If a document has no page or style sheet in a `data:` URL, it has nothing else.

A `data:` URL that holds a page or a style sheet counts as one reference here. What's written in its place is only tested, and so is the listing of what's inside it.

Checked on every call: that the replacements are in order and don't overlap. If they weren't, the connection would end without `done`.

Only tested:
- **Finding the references,** telling images from links, where SVG, conditional comments and elements such as `<noscript>` end, and what each escape means. Generated pages and style sheets must come out as exactly the bytes and the missing list that were built along with them, with `srcset`, `srcdoc`, refreshes, fallbacks, SVG and `data:` URLs nested in each other. Malformed ones are compared with a second HTML tokenizer and a second CSS reader. Nothing has been checked in a browser.
- **Refusing** a document for its encoding, for a limit, or for a link that would end a comment.
- **That chunks make no difference** to which references are found, or to whether and why a document is refused.
- **Resolving addresses,** and reading any date that isn't 14 digits, such as one with a fraction of a second.
- **The protocol,** which carries the captures and the bytes between the socket and the rewriter. Scripts take the built server to its limits on captures, tokens, references and missing addresses. The limits on silence and memory are the listener's, and aren't tested here.
- **That no page's references cost a caller its captures.** The scripts send pages that grow to 3 GB, and the largest tokens on a connection that's full of captures.

It isn't a sanitizer. Scripts are left alone, so they can still reach the live site, and so could markup that was written to get past it. NOTES.md has the cases that are known.
