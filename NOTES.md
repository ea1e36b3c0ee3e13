# Notes

There are no open questions. README.md has the protocol, the main rules and the known limits.

## Rules that must always hold
1. Every byte outside a rewritten reference is unchanged, and no new link changes where a comment or an element ends.
2. A reference that has a capture goes to it, whether or not its host is live. It links to an address and a time that the caller listed together. That address is the reference's own, or the same by the connection's `same` lines. No capture that it may match is nearer in time to its document, and a tie goes to the earlier one.
3. A link keeps its fragment.
4. An uncaptured image or style sheet never points to the live site, even on a live host. Anything else that a browser loads only does so on a live host.
5. The list after a document has the address of each reference that found no capture, once for each spelling, and no other. It leaves out the references that point to a live host, which an image's or a style sheet's never does.
6. A host is only live if a `live` line of the connection covers it, and such a line changes nothing on any other host.
7. The reply is the same however the caller cuts the document into chunks, and in whatever order it sent the `same` lines and the captures before it.
8. No order of captures takes more than about twice as long as oldest first, even with pages between them.
9. No page's references cost a caller its captures.

## Other rules

### Commands
- Times are compared to the microsecond, and a link names the second that its capture is in.
- A HOST is only put in lower case. So one that begins or ends with a dot is accepted and matches nothing, and a host outside ASCII has to be given in Punycode. A repeated `live` line counts toward the 1,000.
- A `same` or `live` line that's too long to be any command gets `error line too long`, and one inside a document is a bad chunk.

### Addresses
- Only http, https and ftp addresses are rewritten.
- Addresses are compared, linked to and listed in one spelling: a lower-case scheme and host (in Punycode if it needs it), no user, password, default port or dot segments, and uniform percent escapes (`%7e` is `~`, and `(` is `%28`). Any other difference counts unless a `same` line removes it, even the order of a query, or another spelling of an IP address such as `0x7f.1` or `[0::1]`.
- The steps of `same` apply to that one spelling. So under `same scheme`, `https://a.org:443/` is `http://a.org/` and `https://a.org:80/` isn't. Under `same www`, `www.www.a.org` is neither `www.a.org` nor `a.org`.
- The address that an image mustn't load by another spelling is the one in the `page` or `style` line, whatever the base is, and inside a `srcdoc` or a `data:` URL too. So an address can be listed as missing for an image while a link to it finds a capture.
- A document is never decoded. Bytes outside ASCII in an address are percent-encoded as they stand, and match a capture that was listed with those bytes.
- Anything that's loaded from an address that's malformed or over 16 KiB points to `invalid` in the archive, whatever its host. An ordinary link to such an address is left alone.
- A new link that could run into the escape before it, as `http:` would after `&quot` with no semicolon, begins with the semicolon that ends that escape.

### What counts as a reference
- What's in a `<noscript>`, `<noframes>`, `<noembed>`, `<iframe>` or a comment that begins `<!--[if` (in lower case) is rewritten and listed, but ends where it does in a browser that skips it, and has no effect on the rest. Other comments and a repeated attribute are left alone.
- `src` and `poster` are addresses on any element, and `background` only on a body, a layer or the parts of a table.
- A `<link>` counts as something that's loaded, unless its `rel` only names another page, as `canonical` and `next` do.
- The quoted `href` of `<?xml-stylesheet ...?>`, both in lower case, is a style sheet.
- The `content` of a `<meta>` whose `property` or `name` is `og:image`, `og:image:url`, `og:image:secure_url` or `twitter:image`, in any case, is an image. If that `<meta>` is also a refresh with an address, it's read as the refresh.
- An address that an SVG animation gives to an `href` is an image.
- A `<base>` applies only to what follows it, and finds a capture as an ordinary link does. What follows is resolved against the base as it was written, and not against its capture. One in a `<template>` has no effect, and one that isn't a web address is replaced by the page's own.
- The references inside a `data:` URL are resolved against the outer document's address. If any changes, the whole URL is written again in base64.
- The condition of `@document`, `@-moz-document` or `@supports`, in any case, is left alone and lists nothing. As in a browser, it ends at the first `{`, `;` or `}` outside its own brackets, so one with an unclosed bracket runs to the end of its style sheet. Those words begin no condition in parentheses or in a declaration's value. An address in any other condition, such as an `@import`'s `supports()`, is rewritten and listed.

### What may go to a live host
- Besides ordinary links, only these may. Everything else that's loaded counts as an image or a style sheet.
  - The `src` or `data-src` of a script, a frame, a layer, an `<embed>`, or sound or video, SVG's `<script href>`, and a `dynsrc`.
  - An object's `data`, an applet's `codebase`, a `<param>` and a refresh.
  - A `<link>`, unless its `rel` has `stylesheet`, `icon` or `image` in it, its `as` is `image` or `style`, or it's a `preload` or a `prefetch` with no `as`.
  - A font, which is an address in a CSS `src:` declaration. One stays in the archive if that `src` has an escape in it, if markup cuts it off from its `src:`, or if it would be made an absolute `ftp` address straight after an escape such as `\20`, which would take in the `f`.
- But an `<object>`, an `<embed>` or a `<source>` whose `type` begins with `image` is an image. So is a `<param>` of such an object, and a `<source>` in a `<picture>`, whatever its `type`. A `<source>` belongs to the nearest `<picture>`, `<video>` or `<audio>` around it, and a `<param>` to the nearest `<object>` or `<applet>`, even from inside a `<noscript>` or the like.
- `\\cdn.net\j.js` names a host but no scheme, as `//cdn.net/j.js` does. A live script or the like that's written so stays as it is whatever `--archive` is. It stays inside a `data:` URL too, since it had no scheme to take there in the original page either.

### Refusals
- A document is taken for ISO-2022-JP if it has the byte ESC followed by `$B`, `$@` or `(I`. A backslash may be half of a character if it comes straight after a byte above 127, in a web address's path or a CSS token other than a comment, and that path or token isn't valid UTF-8. It's judged once character references are decoded. Both rules apply inside a `srcdoc` or a `data:` URL too.
- A new link would end a conditional comment if it ends in `--` or `--!` just before a `>`.
- An SVG `<style>` is refused when a comment, a CDATA marker or a child element changes which references the CSS seems to have, as in `@import <![CDATA["a.css"]]>`. The usual `/* <![CDATA[ */` is fine.
- A document with several faults is refused for the first one that's reached. An SVG `<style>` that's cut up, or has such a backslash in a token, is reached at the next one, or at the page's end.
- The limit on a token's size counts the bytes that it takes to see where the token ends, such as a script's `</script>`. It applies to each run of a cut-up SVG `<style>`, but all of that text is held, so gigabytes of it reach the limit on memory.
- For the limits on a token's references, what's in a `srcdoc` or a `data:` URL counts toward the token around it, and a `data:` URL that holds a document is one more. An SVG `<style>` is one token, however it's cut up. A `<base>` counts, and so does a link that's left alone, unless it's only a fragment or isn't to the web.
- What a capture's longer address adds is counted once the whole token has been read, so a fault in reading that token may be reached first.
