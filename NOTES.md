# Notes

## Open questions
- **Should a live script with no scheme be made absolute inside a `data:` URL?** `//cdn.net/j.js` is left as it's written there too, since the rule has no exception. But a browser has no scheme to give it in such a document, so it doesn't load, where `http://cdn.net/j.js` would under an `http` archive.

## Rules that must always hold
1. Every byte outside a rewritten reference is unchanged, and no new link changes where a comment or an element ends.
2. A reference that finds a capture links to an address and a time that the caller listed together. That address is the same as the reference's, by the connection's `same` lines. No capture that it may match is nearer in time to its document, and a tie goes to the earlier one.
3. A link keeps its fragment.
4. An uncaptured image or style sheet never points to the live site, even on a live host, and it stays on the missing list.
5. The list after a document has the address of each reference that found no capture, once for each spelling, and no other. It leaves out the references that point to a live host.
6. The reply is the same however the caller cuts the document into chunks.
7. No page's references cost a caller its captures.
8. The order of the `same` lines, and of the captures before a document, never changes its reply. No order of captures takes more than about twice as long as oldest first, even with pages between them.
9. A connection with no `same` line matches each address only in its own spelling, and is no slower for the command.
10. A reference that finds a capture goes to it, whether or not its host is live.
11. A `live` line changes nothing for an address on any other host.
12. Without a `live` line no host is live, and a connection is no slower for the command.

## Other rules
- Times are compared to the microsecond, and a link names the second that its capture is in.
- Captures, `same` lines and `live` lines belong to one connection, so no caller can redirect another's links.
- Only http, https and ftp addresses are rewritten.
- An uncaptured ordinary link leads to the live site, and is made absolute if it was relative. Anything that a browser loads by itself (scripts, frames, fonts, media, a refresh) is treated as an image is, except on a live host.
- On a live host, these point to the site itself when they find no capture, and every other thing that's loaded counts as an image or a style sheet:
  - The `src` or `data-src` of a script, a frame, a layer, an `<embed>`, or sound or video, SVG's `<script href>`, and a `dynsrc`.
  - An object's `data`, an applet's `codebase`, a `<param>` and a refresh.
  - A `<link>`, unless its `rel` has `stylesheet`, `icon` or `image` in it, its `as` is `image` or `style`, or it's a `preload` or a `prefetch` with no `as`.
  - A font, which is an address in a CSS `src:` declaration. One stays in the archive if that `src` has an escape in it, if markup cuts it off from its `src:`, or if it would be made an absolute `ftp` address straight after an escape such as `\20`, which would take in the `f`.
- One of those that names a host but no scheme, as `//cdn.net/j.js` and `\\cdn.net\j.js` do, is left as it's written, whatever `--archive` is.
- An `<object>`, an `<embed>` or a `<source>` whose `type` begins with `image` is an image. So is a `<param>` of such an object, and a `<source>` in a `<picture>`, whatever its `type`. A `<source>` belongs to the nearest `<picture>`, `<video>` or `<audio>` around it, and a `<param>` to the nearest `<object>` or `<applet>`, even from inside a `<noscript>` or the like.
- A HOST is only put in lower case. So one that begins or ends with a dot is accepted and matches nothing, and a host outside ASCII has to be given in Punycode. A repeated `live` line counts toward the 1,000.
- `http://` and `https://`, `www.` and no `www.`, and other spellings of an IP address, such as `0x7f.1` or `[0::1]`, are different addresses, unless a `same` line says otherwise. The spelling that wasn't captured is listed as missing.
- Addresses are compared, linked to and listed in one spelling: a lower-case scheme and host (in Punycode if it needs it), no user, password, default port or dot segments, and uniform percent escapes (`%7e` is `~`, and `(` is `%28`). The order of a query matters, and so does the case of a path without `same case`.
- The steps of `same` apply to that one spelling, once each. So under `same scheme`, `https://a.org:443/` is `http://a.org/` and `https://a.org:80/` isn't. Under `same www`, `www.www.a.org` is neither `www.a.org` nor `a.org`.
- The address that an image mustn't load by another spelling is the one in the `page` or `style` line, whatever the base is, and inside a `srcdoc` or a `data:` URL too. So an address can be listed as missing for an image while a link to it finds a capture.
- A `same` or `live` line that's too long to be any command gets `error line too long`, and one inside a document is a bad chunk.
- An uncaptured image points into the archive at its document's own date, so it works once somebody saves it. One whose address is malformed or over 16 KiB points to `invalid` in the archive, whatever its host, and such a link is left alone. Neither is listed as missing.
- A document is never decoded. Bytes outside ASCII in an address are percent-encoded as they stand, and match a capture that was listed with those bytes.
- Encodings aren't guessed. A document that has the byte ESC followed by `$B`, `$@` or `(I` is refused as ISO-2022-JP, inside a `srcdoc` or a `data:` URL too.
- In the same places, a document is refused if a web address's path, or a CSS token other than a comment, isn't valid UTF-8 and has a backslash straight after a byte above 127. That's judged once character references are decoded. The address in a command isn't judged.
- A page is read as HTML. What's in a `<noscript>`, `<noframes>`, `<noembed>`, `<iframe>` or a comment that begins `<!--[if` (in lower case) is rewritten and listed, but ends where it does in a browser that skips it, and has no effect on the rest. Other comments, scripts and a repeated attribute are left alone.
- A page is refused if a new link would end a conditional comment early, as one that ends in `--` or `--!` does just before a `>`.
- A `<link>` counts as something that's loaded, unless its `rel` only names another page, as `canonical` and `next` do.
- The quoted `href` of `<?xml-stylesheet ...?>`, both in lower case, is a style sheet.
- The `content` of a `<meta>` whose `property` or `name` is `og:image`, `og:image:url`, `og:image:secure_url` or `twitter:image`, in any case, is an image. If that `<meta>` is also a refresh with an address, it's read as the refresh.
- An address that an SVG animation gives to an `href` counts as an image.
- A new link that could run into the escape before it, as `http:` would after `&quot` with no semicolon, begins with the semicolon that ends that escape.
- A `<base>` applies only to what follows it. It's matched as an ordinary link is, is always pointed into the archive, and isn't listed as missing. That goes for one on a live host too, since it would take every `/web/` link after it to that host. What follows is resolved against the base as it was written, and not against its capture. One in a `<template>` has no effect, and one that isn't a web address is replaced by the page's own.
- `src` and `poster` are addresses on any element, and `background` only on a body, a layer or the parts of a table.
- A page, an XML document or a style sheet inside a `data:` URL that's loaded is rewritten too, against the outer document's address. If it changes, the whole URL is written again in base64.
- A `data:` URL in an ordinary link is left alone, since it may be a file to download, and nothing in it loads with the page.
- The condition of `@document`, `@-moz-document` or `@supports`, in any case, is left alone and lists nothing. As in a browser, it ends at the first `{`, `;` or `}` outside its own brackets, so one with an unclosed bracket runs to the end of its style sheet. Those words begin no condition in parentheses or in a declaration's value. An address in any other condition, such as an `@import`'s `supports()`, is rewritten and listed.
- A page is refused for an SVG `<style>` when a comment, a CDATA marker or a child element changes which references the CSS seems to have, as in `@import <![CDATA["a.css"]]>`. The usual `/* <![CDATA[ */` is fine.
- A document with several faults is refused for the first one that's reached. An SVG `<style>` that's cut up, or has such a backslash in a token, is reached at the next one, or at the page's end.
- The limit on a token counts the bytes that it takes to see where the token ends, such as a script's `</script>`.
- The limit on a token's size applies to each run of a cut-up SVG `<style>`, but all of its text is held, so gigabytes of that reach the limit on memory.
- For the limits on a token's references, what's in a `srcdoc` or a `data:` URL counts toward the token around it, and a `data:` URL that holds a document is one more. A `<noscript>` or the like is one token, and so is an SVG `<style>`, however it's cut up. A `<base>` counts, and so does a link that's left alone, unless it's only a fragment or isn't to the web.
- A reference counts as the longer of its own address and its capture's. What a capture adds is counted once the whole token has been read, so a fault in reading that token may be reached first.
