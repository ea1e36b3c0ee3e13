// Finds the references in either kind of document, one token at a time.
import ./address { Address }
import ./css
import ./document { Kind, Refusal }
import ./page
import ./reference { Allowance, Reference }

pub type Scanner = page(page.Scanner) | style(css.Scanner)

pub fn Scanner.new(kind: Kind, address: Address) -> Scanner {
  match kind {
    :page => :page(page.Scanner(address))
    :style => :style(css.Scanner())
  }
}

// How many bytes a scan has finished with, and the references in them. If it came to a reason to
// refuse the document, these are the references before that.
pub data Scanned { settled: Size, references: List<Reference>, refusal: Refusal? = none }

// Scans as far as the first token that has references, so that only one token's are ever held.
// Each token begins with `full_allowance`, and `allowance` is what's left for the latest one.
pub fn Scanner.scan(
  edit self,
  source: [u8],
  is_last: Bool,
  address: Address,
  full_allowance: Allowance,
  edit allowance: Allowance,
) -> Scanned {
  claim if result.refusal is none { reference.end_at_fragments(result.references, source) }
  claim if is_last and result.refusal is none and result.references.is_empty() {
    result.settled >= source.size
  }

  var references = List<Reference>(), settled = 0
  {
    while references.is_empty() {
      // An SVG <style> is one token for this limit, however markup cuts it up.
      if allowance != full_allowance and not @is_in_svg_style() { allowance = full_allowance }

      end = match edit self {
        :page(scanner) =>
          scanner.scan_token(source, settled, is_last, edit references, edit allowance)
        :style(scanner) =>
          scanner.scan_token(source, settled, is_last, address, edit references, edit allowance)
      }

      settled = end else break
    }

    if is_last and references.is_empty() {
      if self is :page(scanner) { scanner.finish() }
      settled = source.size
    }
  } catch refusal {
    return Scanned { settled: 0, references, refusal }
  }

  Scanned { settled, references }
}

fn Scanner.is_in_svg_style(self) -> Bool { self is :page(scanner) and scanner.is_in_svg_style() }
