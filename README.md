# Links Into the Archive

A TCP server that rewrites the links in pages and style sheets to point at their nearest saved copies, and leaves every other byte alone. You send it a list of captures, and then documents. Each one flows back rewritten, followed by the addresses that nobody has saved yet.

## Running it

    stet build
    tmp/main --listen 127.0.0.1:9000

Links point to `/web/TIMESTAMP/ADDRESS`. To replace `/web/`, pass something like `--archive https://archive.example/web/`. The server saves nothing, fetches nothing, and doesn't ask callers who they are.

Try it from bash:

    exec 3<>/dev/tcp/127.0.0.1/9000
    cat >&3 <<'END'
    capture 1999-01-01 http://example.org/about.html
    capture 2001-06-01 http://example.org/about.html
    page 2001-01-01 http://example.org/news/
    data 60
    <a href="../about.html#us"><img src=logo.gif></a><a href=/x>
    end
    END
    sed '/^done$/q' <&3

The reply is:

    data 158
    <a href="/web/20010601000000/http://example.org/about.html#us"><img src=/web/20010101000000/http://example.org/news/logo.gif></a><a href=http://example.org/x>
    missing http://example.org/news/logo.gif
    missing http://example.org/x
    done

The image wasn't captured, so it points to where the archive will have it. The last link wasn't either, so it still leads to the live site. [NOTES.md](NOTES.md) has the finer rules.

## The protocol

Lines end in LF or CR LF. A `DATE` is `20010203040506` or `2001-02-03` in UTC, or an RFC 3339 time.

| Command | Meaning |
|-|-|
| `capture DATE ADDRESS` | Adds a capture to this connection's list, for the documents after it. There's no reply. |
| `page DATE ADDRESS` | Begins an HTML page, with the time and address that it was captured at. |
| `style DATE ADDRESS` | Begins a style sheet, in the same way. |

A document is any number of chunks, and then the line `end`. A chunk is the line `data SIZE`, that many bytes, and a line break. The rewritten document comes back in such chunks while you're still sending, and then one of these follows:

- A line `missing ADDRESS` for each uncaptured address, in the order first seen, and then `done`.
- `refused REASON`, for a document that's in UTF-16 or over a limit. Throw its chunks away. The connection carries on.

Any other mistake gets `error REASON`, and closes the connection. So a document is only whole once you've read `done`.

A document may be any size, but start reading before you're 64 MiB ahead. These are the limits:

| What | Limit |
|-|-|
| An address | 16 KiB |
| A connection's `capture` lines | 256 MiB, or some 3 million captures |
| One token: a tag, a comment, a script, a `<style>` element or a CSS string | 32 MiB |
| A document's missing addresses | 64 MiB |
| Documents inside `srcdoc`, or inside `data:` URLs | 8 deep |
| A caller's silence | 60 s |
| A connection's memory, past which it's reset | 2 GiB |

## What's proved, and what's tested

Proved:
- The capture that's chosen for an address is the nearest in time of those that were added, and a tie goes to the earlier one. A reference to that address is given that capture.
- A reference that was found to be an image, a style sheet or a base is always given a destination in the archive, captured or not.
- An address that a reference resolved to is listed as missing just when it has no capture. A base is never listed.
- Applying the replacements to a piece of a document keeps every byte outside them, in order. That they don't overlap is checked on every call.
- The part of a decoded reference that's chosen for replacement ends before its fragment.

Only tested: finding the references and telling images from links, mapping them back through escapes, resolving addresses, reading dates, writing out the new link, `data:` URLs, joining the pieces of a stream, and the protocol. Generated pages are compared with a second HTML tokenizer, and must come out the same in chunks of any size.

It isn't a sanitizer. Scripts are left alone, so they can still reach the live site, and so could markup that was written to get past it.
