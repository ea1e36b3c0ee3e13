# Links Into the Archive

A TCP server that rewrites the links in pages and style sheets to point at their nearest saved copies. So far it takes a list of captures, as lines of `capture DATE ADDRESS`.
