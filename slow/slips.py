#!/usr/bin/env python3
"""Plants slips in a copy of the project, one at a time, and says what catches each.

It takes about 40 minutes. To try only some, give words from their names.
"""
import pathlib
import re
import subprocess
import sys
import tempfile

# Each slip has a name, a file in site/src, the text that's there, and what replaces it.
# A test has to catch these, even where a proof would.
NEED_A_TEST = [
    ("a dropped question loses its separation", "rules/analysis.stet",
     "Ruling { ..ruling, is_dropped: false }", "copy ruling"),
    ("an option that few chose is a rival", "rules/verdict.stet",
     "const rival_share = 0.1", "const rival_share = 0.0"),
    ("those who leave the top ten are counted as entering", "views/rank_changes.stet",
     "move.rank <= top < move.old_rank", "move.old_rank <= top < move.rank"),
    ("the curves are drawn from strong to weak", "charts/popularity.stet",
     "Point { x: x.at(F64(fifth))", "Point { x: x.at(F64(fifth_count - 1 - fifth))"),
]

NEED_A_PROOF_OR_A_TEST = [
    ("separation goes by totals", "rules/analysis.stet",
     "separation: correlation(earned, ability)", "separation: correlation(earned, marked.totals)"),
    ("pull goes by totals", "rules/analysis.stet",
     "popularity(answer, given, ability)", "popularity(answer, given, marked.totals)"),
    ("the curves go by totals", "rules/analysis.stet",
     "curves_by(marked.answers_to(question), fifths_of(marked.rest_scores(question)))",
     "curves_by(marked.answers_to(question), fifths_of(marked.totals))"),
    ("the usual misses go by totals", "rules/choosers.stet",
     "ability = fifths_of(marked.scores_without(question, other))", "ability = fifths_of(marked.totals)"),
    ("a blank isn't a usual miss", "rules/choosers.stet",
     "ruling.outcome(given) != :right", "ruling.outcome(given) == :wrong"),
    ("the favorite wrong option is the rarest", "rules/choosers.stet", ".max_by(", ".min_by("),
    ("the curves ignore corrections", "views/question_card.stet",
     "curves(session.marked,", "curves(session.decided.as_printed().mark(session.exam),"),
    ("the misses ignore corrections", "views/choosers_card.stet",
     "other_misses(session.marked,", "other_misses(session.decided.as_printed().mark(session.exam),"),
    ("everyone is in one fifth", "rules/ranking.stet",
     "halves * fifth_count / (2", "halves / (2"),
    ("the fifths run backward", "rules/ranking.stet",
     "Fifth(fifth_count - 1 - halves", "Fifth(halves"),
    ("a row's wrong count takes in blanks", "rules/rank_rows.stet",
     "tally: after.tally_of(move.student),", "tally: Tally { ..after.tally_of(move.student), wrong: "
     "after.tally_of(move.student).wrong + after.tally_of(move.student).blank },"),
    ("wrong answers count toward mostly blank", "rules/verdict.stet",
     "share_of(analysis.tally.blank)", "share_of(analysis.tally.blank + analysis.tally.wrong / 4)"),
    ("a sheet draws a blank as wrong", "views/answer_sheet.stet",
     ':blank => "quiet"', ':blank => "danger"'),
    ("an unclear cell is read as a blank", "rules/sheets/reader.stet",
     'if cell is "" | "-" {', 'if cell is "" | "-" | "x" {'),
    ("a question that nobody got right isn't flagged", "rules/verdict.stet",
     ":skipped | :nobody_right\n}", ":skipped\n}"),
    ("a question that rewards the weak is very easy", "rules/verdict.stet",
     "{ :skipped } else { :confusing }",
     "{ :skipped } else if analysis.share_right().fraction() >= easy_share { :too_easy } else { :confusing }"),
    ("a key that rewards the weak is one of two answers", "rules/verdict.stet",
     "separates_below(analysis, 0.0)", "separates_below(analysis, backward_separation)"),
    ("another question's drop is taken for this one's", "rules/decisions.stet",
     "earlier.question == question", "earlier.question <= question"),
    ("one blank makes a student absent", "rules/sheets/reader.stet",
     "student.answers.all(answer => answer == :blank)", "student.answers.has(:blank)"),
    ("a class keeps each row's capitals", "rules/sheets/reader.stet",
     "first_spellings(rows.map(class_in))", "rows.map(class_in)"),
    ("a question is called by its position", "rules/analysis.stet",
     "number: marked.exam.questions[question].number", "number: question + 1"),
    ("Undo all resets the marking", "rules/decisions.stet",
     "Decisions { scheme: @scheme }", "Decisions {}"),
    ("Undo all doesn't wait for a yes", "views/correction_log.stet",
     "if is_sure {", "if is_sure or session.decided.corrections.size == 1 {"),
    ("a change of marking loses the corrections", "session.stet",
     "Decisions { ..@decided, scheme }", "Decisions { scheme }"),
    ("a preview forgets earlier corrections", "focus.stet",
     "session.decided.corrected(correction)", "session.decided.as_printed().corrected(correction)"),
    ("a preview is compared with the printed key", "views/correction_card.stet",
     "before={session.marked}", "before={session.decided.as_printed().mark(session.exam)}"),
    ("Apply corrects another question", "focus.stet",
     "session.correct(correction)", "session.correct(Correction { ..correction, question: 0 })"),
    ("absence from a subject is taken for a blank", "rules/choosers.stet",
     "sitters = marked.sitters_for(question)", "sitters = List.filled_by(marked.totals.size, at => at)"),
    ("a subject's absent leave the file's order", "rules/exam.stet",
     "(@absent + away).sorted_by(absentee => absentee.place)", "away + @absent"),
    ("an empty cell takes the newest subject", "rules/sheets/subject_row.stet",
     "positions.push(positions[at - 1])", "positions.push(subjects.size - 1)"),
    ("a Subject row can have a dash for its class", "rules/sheets/reader.stet",
     "and not class.is_empty() {", "and class.size > 1 {"),
    ("a subject's rank list opens another's sheet", "views/rank_changes.stet",
     "after.sittings[subject].sitters[value]", "value"),
    ("a subject's download has no old scores", "views/rank_list.stet",
     "printed.only(subject), now", "now.only(subject), now"),
    ("a subject's old rank is downloaded as its rank", "views/rank_list.stet",
     '"{move.rank}"', '"{move.old_rank}"'),
    ("choosing the open question's subject leaves it", "focus.stet",
     "if @subject != choice {", "if choice is not none {"),
    ("the toppers are nine", "rules/toppers.stet", "const last_place = 10", "const last_place = 9"),
    ("the toppers' blanks aren't last", "rules/toppers.stet",
     "(votes.answer == :blank, -votes.count)", "-votes.count"),
    ("the toppers go by totals", "rules/toppers.stet",
     "top_scorers(ability).map(",
     "top_scorers(marked.sittings[marked.exam.subject_of(question)].totals).map("),
    ("the toppers' list ignores corrections", "views/toppers_line.stet",
     "top_list(session.marked,", "top_list(session.decided.as_printed().mark(session.exam),"),
]


def stet(command, folder):
    """Returns the verdict if the command fails, and None if it passes."""
    run = subprocess.run(["stet", command], cwd=folder, capture_output=True, text=True)
    if run.returncode == 0:
        return None
    return re.findall(rf"^{command}: .*", run.stdout + run.stderr, re.MULTILINE)[-1]


def first_failure(commands, folder):
    return next(filter(None, (stet(command, folder) for command in commands)), None)


def main():
    project = pathlib.Path(__file__).resolve().parent.parent
    names = subprocess.check_output(["git", "ls-files"], cwd=project, text=True).splitlines()
    slips = [(slip, ["test"]) for slip in NEED_A_TEST]
    slips += [(slip, ["prove", "test"]) for slip in NEED_A_PROOF_OR_A_TEST]
    uncaught = 0
    with tempfile.TemporaryDirectory() as folder:
        for name in names:
            copied = pathlib.Path(folder, name)
            copied.parent.mkdir(parents=True, exist_ok=True)
            copied.write_bytes((project / name).read_bytes())

        if failure := first_failure(["prove", "test"], folder):
            sys.exit(f"It fails with no slip. {failure}")

        for (name, file, right, wrong), commands in slips:
            if sys.argv[1:] and not any(word in name for word in sys.argv[1:]):
                continue
            path = pathlib.Path(folder, "site/src", file)
            source = path.read_text()
            path.write_text(source.replace(right, wrong))
            if source.count(right) != 1 or stet("check", folder):
                sys.exit(f"This slip no longer fits the code: {name}")

            failure = first_failure(commands, folder)
            uncaught += failure is None
            print(f"{name}\n  {failure or 'NOT CAUGHT'}", flush=True)
            path.write_text(source)

    sys.exit(f"{uncaught} not caught." if uncaught else 0)


main()
