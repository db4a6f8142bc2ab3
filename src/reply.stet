// What a line means as a reply to the whole-screen question.

// A line that comes after the question is asked has to be an answer. One that was pasted or typed
// ahead only `answers_in_advance` if it can't be there by accident. If its Enter hasn't come yet,
// what counts is whether it `may_become_answer`.
pub table Reply | is_answer: Bool | answers_in_advance: Bool | may_become_answer: Bool {
  yes           | true            | true                     | true
  no            | true            | true                     | true
  blank         | true            | false                    | true
  part_of_yes   | false           | false                    | true
  other         | false           | false                    | false
}

pub fn Reply.new(line: Str) -> Reply {
  match line.trim().lower_ascii() {
    "y" | "yes" => :yes
    "n" | "no" => :no
    "" => :blank
    "ye" => :part_of_yes
    else => :other
  }
}
