// How the server has the page ask about a long wait. It refuses the save, and gives the length.
import calls { CallError }

const code_prefix = "long_wait_"

pub fn question(minutes: Int) -> CallError {
  // Only a page that an earlier release served shows these words.
  calls.invalid("That's a wait of over a day. If it's right, reload the page to confirm it.")
    .with_code("{code_prefix}{minutes}")
}

// This is none for any other refusal.
pub fn minutes_in(refusal: CallError) -> Int? {
  minutes = try (try refusal.code).strip_prefix(code_prefix)
  minutes.to_int()
}
