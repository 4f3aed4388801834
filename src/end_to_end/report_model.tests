// A model of both reports, for slips of 10.00 whose payments are damaged or sent again.
import random
import server/scenarios { run_command, write_file }
import ../main { with_example }
import ../samples { p, q, t, u }
import ./fixtures { text_of, write_cnab }

type Half = t | u
type Paid = Int where 0 <= it <= 1_200
type Fate = unpaid | paid(Paid) | paid_twice(Paid) | lost(Half)
data Story { fate: Fate, is_resent: Bool, has_unanswered: Bool }
type Stories = List<Story> where 1 <= it.size <= 5

// Writes the files, and returns their names.
fn write_stories(stories: Stories) -> List<Text> {
  due = "2026-03-10"
  var asked = List<Text>(), answered = List<Text>(), resent = List<Text>()
  for index, story in stories {
    number = "{index + 1}"
    asked += [p("01", number, due, 1_000), q("ANA")]
    if story.has_unanswered { asked.push(p("02", number, due, 1_000)) }
    answered += [t("02", number, due, 1_000), u("02", "2026-03-03", 0)]
    paying = t("06", number, due, 1_000)
    segments: List<Text> = match story.fate {
      :unpaid => []
      :paid(cents) => [paying, u("06", due, cents)]
      :paid_twice(cents) => [paying, u("06", due, cents), paying, u("06", due, cents)]
      :lost(:t) => [u("06", due, 1_000)]
      :lost(:u) => [paying]
    }

    answered += segments
    if story.is_resent and segments.size >= 2 { resent += segments[..2] }
  }

  write_cnab("a.rem", "2026-03-02", 1, [asked])
  write_cnab("b.ret", "2026-03-11", 1, [answered])
  write_cnab("c.ret", "2026-03-11", 1, [resent])
  ["a.rem", "b.ret", "c.ret"]
}

fn reais(cents: Int) -> Text { "{cents / 100}.{(cents % 100).zero_pad(2)}" }

fn paid_in_all(story: Story) -> Int? {
  match story.fate {
    :paid(cents) => cents
    :paid_twice(cents) => 2 * cents
    :unpaid | :lost(_) => none
  }
}

fn shortfall(story: Story) -> Int { max(1_000 - (paid_in_all(story) else 1_000), 0) }

fn is_doubtful(story: Story) -> Bool {
  story.fate is :lost(:u) or (story.is_resent and paid_in_all(story) is not none)
}

fn verdict(story: Story) -> Text {
  paid = paid_in_all(story) else return "open"
  if paid < 1_000 { return "underpaid by {reais(1_000 - paid)}" }
  if paid > 1_000 { "overpaid by {reais(paid - 1_000)}" } else { "paid" }
}

test "the report has every underpayment, unanswered instruction and lone segment" (stories: Stories)
    with scenarios {
  with_example(() => {
    result = run_command("-t tables {write_stories(stories).join(" ")}")
    paragraphs = result.stdout.split_text("\n\n").list()
    for index, story in stories {
      unanswered = if story.has_unanswered { ", 1 instruction unanswered" } else { "" }
      headline = "001/1234/56789/{index + 1} ANA: {verdict(story)}{unanswered}\n"
      expect paragraphs[index].starts_with(headline)
      expect paragraphs[index].contains("Pedido de baixa, unanswered") == story.has_unanswered
      expect paragraphs[index].contains("Review: ") == is_doubtful(story)
    }

    lone = stories.count(story => story.fate is :lost(_))
    expect result.stdout.count("is missing its partner") == lone
    expect result.exit_code == if lone == 0 { 0 } else { 1 }
    expect result.stdout.ends_with("""
      Underpaid in all: {reais(stories.sum(shortfall))}
      Unanswered instructions: {stories.count(story => story.has_unanswered)}
      Slips to review: {stories.count(is_doubtful)}
      Problems in the files: {lone}

      """)
  })
}

test "the CSV has every underpayment, unanswered instruction and lone segment" (stories: Stories)
    with scenarios {
  with_example(() => {
    result = run_command("-t tables --csv {write_stories(stories).join(" ")}")
    rows = result.stdout.lines()
    expect rows.size == stories.size + 1
    for index, story in stories {
      [.., paid, underpaid, overpaid, unanswered, review] =
        rows[index + 1].split(',').list() else panic("too few cells")
      excess = (paid_in_all(story) else 0) - 1_000
      expect paid == (paid_in_all(story).map(reais) else "")
      expect underpaid == if shortfall(story) > 0 { reais(shortfall(story)) } else { "" }
      expect overpaid == if excess > 0 { reais(excess) } else { "" }
      expect unanswered.starts_with("cancel at a.rem:") == story.has_unanswered
      expect (review != "") == is_doubtful(story)
    }

    expect result.stderr.lines().size == stories.count(story => story.fate is :lost(_))
  })
}

test "the order of the files doesn't choose between copies, or between repeats" (
  stories: Stories,
  seed: Int,
) with scenarios {
  with_example(() => {
    var names = write_stories(stories) + ["copy.ret"]
    write_file("copy.ret", text_of("b.ret"))
    first = run_command("-t tables {names.join(" ")}")
    var rng = random.new(seed)
    rng.shuffle(edit names)
    expect run_command("-t tables {names.join(" ")}") == first
  })
}
