import ./helpers { address_of, marked }

fn found_in(css: [u8]) -> Text {
  var allowance = reference.unlimited
  marked(css, references(css, address_of("http://s/d/main.css"), edit allowance))
}

test "references are found, without their padding and fragments" {
  (css, expected) = each(
    (`a{b:url(x.gif)}`, `a{b:url([http://s/d/x.gif])}`),
    (`URL( "../x y" ),url( /y )`, `URL( "[http://s/x%20y]" ),url( [http://s/y] )`),
    (`src:url('/f.eot?#iefix') format("eot")`, `src:url('[http://s/f.eot?]#iefix') format("eot")`),
    (`@IMPORT/**/'/a' print;b{c:"/d"}`, `@IMPORT/**/'[http://s/a]' print;b{c:"/d"}`),
    (`@import url("//t/a");`, `@import url("[http://t/a]");`),
    (
      `image-set("/a" type("b"), "/c" 2x) "d"`,
      `image-set("[http://s/a]" type("b"), "[http://s/c]" 2x) "d"`,
    ),
    (`url(/my photo.gif)`, `url([http://s/my%20photo.gif])`),
    (`url(http://)`, `url([invalid])`),
  )
  expect found_in(css) == expected
}

test "escapes hide nothing" {
  (css, expected) = each(
    (`\75 r\l(\2f/t/a\)\23 b)`, `\75 r\l([http://t/a%29]\23 b)`),
    (`@\69mport "/\"\0\d800\é"`, `@\69mport "[http://s/%22%EF%BF%BD%EF%BF%BD%C3%A9]"`),
    ("url('/a\\\r\nb')", "url('[http://s/ab]')"),
    (`.a\"b{c:url(/x)}`, `.a\"b{c:url([http://s/x])}`),
  )
  expect found_in(css) == expected
}

test "a mistake doesn't hide what a browser would still load" {
  (css, expected) = each(
    (`url(/x`, `url([http://s/x]`),
    (`url("/x\`, `url("[http://s/x]`),
    ("a:'b\n;c:url(/x)", "a:'b\n;c:url([http://s/x])"),
    (`url(a'b);url(/x)`, `url(a'b);url([http://s/x])`),
    (`@namespace;a:url(/x)`, `@namespace;a:url([http://s/x])`),
  )
  expect found_in(css) == expected
}

test "what only looks like a reference isn't one" {
  css = each(
    `/* url(a) */ /*/ url(a)`,
    `content:"url(a)"`,
    `myurl(a) #url(a) url (a)`,
    `url() url("") url(#shade) url(data:image/gif;base64,AA==)`,
    `@namespace svg url(http://www.w3.org/2000/svg); @namespace url("http://x/");`,
    `@charset "utf-8";`,
  )
  expect found_in(css) == css
}

test "a rule has its condition wherever a rule may begin" {
  before = each("", "\u{feff}", "<!--", "-->", `a{b:c}`, `a:b{`, `a{b:c;`, `@import;/*:*/`)
  expect found_in(before + `@supports (a:url(/b)){c:url(/d)}`)
    == before + `@supports (a:url(/b)){c:url([http://s/d])}`
}

test "what only looks like a condition hides nothing" {
  before = each(
    `@supports-x `,
    `@media `,
    `/* @supports */`,
    `"@supports"`,
    `\@supports `,
    `a{--b:c @supports `,
    `@font-face{src:@document,`,
    `a{b:var(--c,{}@supports) `,
    `a[b=c@document.org]{d:`,
  )
  expect found_in(before + "url(/x)") == before + "url([http://s/x])"
}

test "a string is a reference in each function that takes an address" {
  name = each("url", "src", "image", "image-set", "-webkit-image-set")
  expect found_in("a:{name}('/b')") == "a:{name}('[http://s/b]')"
}

fn roles_in(css: [u8]) -> List<Role> {
  var allowance = reference.unlimited
  references(css, address_of("http://s/"), edit allowance).map(each => each.role)
}

test "each address in a src declaration is a font" {
  expect roles_in(`@font-face{SRC /**/: local(A B), url(a?#b) format("eot"), url("c") tech(d-e)}`)
    == [:embed, :embed]
}

test "an image or a style sheet near a src declaration isn't a font" {
  css = each(
    `@font-face{src:local(a)}b{background:url(c)}`,
    `src:a;background:url(c)`,
    `img.src:hover{background:url(c)}`,
    `[src]{background:url(c)}`,
    `src:a @import url(c)`,
    `--src:url(c)`,
    `background:src("c")`,
    `mask:src url(c)`,
    `/* src: */ url(c)`,
    `src: */ url(c)`,  // A run of an SVG style may begin inside a comment.
  )
  expect roles_in(css) == [:image_or_style]
}
