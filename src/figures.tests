// A figure on the screen is never cut short, however small the screen is.
import ./screens { Screen, down, europe, right }

// Each number in the text, together with any sign or ellipsis that touches it.
fn figures_in(text: Str) -> List<Text> {
  var marked = ""
  for char in text.chars {
    marked.push_char(if char.is_digit() or char is ',' | '-' | '…' { char } else { ' ' })
  }

  words = marked.words().filter(word => word.bytes.any(byte => byte.is_digit()))
  words.map(word => copy word.trim_suffix(","))
}

test "the main screen and the rounds show each figure whole or not at all" {
  whole = """
    0 1 2 4 200,000 -200,000 400,000 500,000 600,000 700,000 800,000 900,000 1,100,000 1,200,000
    1,300,000 1,700,000 2,100,000
    """
  var screen = Screen(europe.replace("-1", "-a").replace("-2", "-b"), each((50, 14), (30, 24)))
  for keys in ["", "\t{down}", "\r", right] {
    expect figures_in(screen.press(keys)).filter(figure => not whole.words().has(figure)) == []
  }
}
