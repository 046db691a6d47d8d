// The table of a class's marks, and the reasons for those that were lost.
import csv
import unicode
import ./marks { Marked, Paper }
import ./names { Account }
import ./questions { Question }
import ./report

pub fn as_text(questions: [Question], papers: [Paper]) -> Text {
  var reasons = ""
  for paper in papers {
    for answer in paper.answers {
      if answer.mark is :wrong | :far | :wide | :undecided {
        reasons.add("{paper.account}, {reason(answer, papers)}\n")
      }
    }
  }

  grid = unicode.format_table(rows(questions, papers), [])
  if reasons.is_empty() { grid } else { "{grid}\n{reasons}" }
}

// A gradebook matches students by name, so names aren't escaped as they would be for a spreadsheet.
pub fn as_csv(questions: [Question], papers: [Paper]) -> Text {
  var writer = csv.Writer.for_programs(',', line_ending: :lf)
  for row in rows(questions, papers) { writer.write_row(row) }
  writer.take_text()
}

fn rows(questions: [Question], papers: [Paper]) -> List<List<Text>> {
  var header: List<Text> = ["account"]
  for question in questions { header.push(question.heading) }
  header.push("score")

  [header] + papers.map(paper => cells(paper))
}

fn cells(paper: Paper) -> List<Text> {
  var row: List<Text> = [paper.account]
  for answer in paper.answers { row.push(answer.mark.name) }
  row.push("{paper.score()}")
  row
}

fn reason(answer: Marked, papers: [Paper]) -> Text {
  verdicts = answer.probes.map(probe => "{probe.push} is {report.verdict(probe.motion)}")
  var line = "{answer.question.heading}, {answer.mark.name}: {verdicts.join(", ")}"
  if right_for(answer, papers) is some(classmate) { line.add("; right for {classmate}") }
  line
}

// Returns the first classmate who was right with the very pushes of a wrong bracket. A chaotic push
// is left out, since one push is chaotic for much of a class.
fn right_for(answer: Marked, papers: [Paper]) -> Account? {
  if answer.mark is not :wrong or answer.question is :chaos { return none }

  classmate = try papers.first_where(paper => paper.answers.any(other => {
    other.mark is :right and other.question == answer.question and other.pushes() == answer.pushes()
  }))

  classmate.account
}
