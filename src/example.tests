// Runs the plans in examples/, as they are and with their lines shuffled or damaged.
import random
import tasks
import ./plans { rows_of }
import ./report { report_on }

const bookcase: [u8] = embed "../examples/bookcase.plan"
const readme: [u8] = embed "../README.md"

fn indented(text: Str) -> Text {
  text.lines().map(line => if line.is_empty() { "\n" } else { "    {line}\n" }).join("")
}

test "the README's first plan is finished, and runs as shown" {
  plan = bookcase.utf8() else panic("the example is text")
  report = report_on(plan)
  expect report.is_finished
  expect readme.contains(indented(plan)) and readme.contains(indented(report.text))
  expect rows_of(plan.replace("18mm", "17mm"), "Cut list")[2] == "4 shelf 766mm 300mm 17mm"
}

const cabinet: [u8] = embed "../examples/cabinet.plan"

// Returns each row of the cut list and of the lengths, sorted, and without its footnotes' numbers.
fn readings_in(plan: Str) -> List<Text> {
  rows = rows_of(plan, "Cut list") + rows_of(plan, "Lengths")
  rows.map(row => row.words().filter(word => not word.starts_with("[")).join(" ")).sorted()
}

test "shuffling a whole plan's lines changes no dimension" (seed: u64) {
  plan = cabinet.utf8() else panic("the example is text")
  lines = plan.lines()
  opening = lines.find_where(line => line.starts_with("assembly")) else panic("it has an assembly")
  var rng = random.new(seed), outer = List<Text>(), inner = copy lines[opening + 1..lines.size - 1]
  rng.shuffle(edit inner)
  for line in lines[..opening] { outer.push(line) }
  outer.push("{lines[opening]}\n{inner.join("\n")}\n}")
  rng.shuffle(edit outer)

  shuffled = outer.join("\n")
  expect report_on(shuffled).is_finished
  expect readings_in(shuffled) == readings_in(plan)
}

// Changes one byte of the example, or cuts it off there.
test "a damaged plan never crashes or hangs the program" (position: u16, new_byte: u8?) {
  var bytes = copy cabinet
  index = Int(position) % bytes.size
  if new_byte is some(byte) { bytes[index] = byte } else { bytes.truncate(index) }
  _ = tasks.isolated(
    limits: tasks.Limits { cpu: :total(5s), memory: 1 << 28 },
    () => report_on(bytes.utf8_lossy(), show_steps: true).text.size catch _ { 0 },
  )
}
