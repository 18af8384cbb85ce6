// Sets a toast on cue cards. The speaker has time to change cards after a sentence, but not after a
// comma or between two words.
import pageturns { Length, Page, Settings, Unit, paginate }

const toast = """
  Friends, thank you all for coming. I met Ada in the back row of an orchestra, where she turned my
  pages for six years. She was never late. She was never early, either, which is harder.
  So when she told me that she had found somebody who could keep time with her, who knew when to
  wait and when to hurry and when to say nothing at all, I knew that it was serious.
  To Ada and Sam!
  """

// Widths are in characters, and heights are in lines.
const card = Settings { page_width: 32, page_height: 4, turn_time: 1s }

fn measure(word: Str) -> Unit {
  pause = if word.ends_with(".") { 1.5s } else if word.ends_with(",") { 400ms } else { 0s }

  // The width includes the space after the word.
  Unit { width: Length(word.char_count() + 1), height: 1, pause }
}

fn print_card(page: Page, words: [Str]) {
  for line in page.lines {
    previews = line.preview.slice(words).map(word => "({word})")
    own = line.units.slice(words).map(word => "{word}")
    Console.print((own + previews).join(" "))
  }

  Console.print(match page.after {
    :facing => "-- see the facing card --"
    :turn => "-- turn --"
    :hurried_turn(missing) => "-- turn quickly, {missing} short --"
    :end => "-- end --"
  })
}

fn main() {
  words = toast.words().list()
  for page in paginate(words.map(measure), card) { print_card(page, words) }
}
