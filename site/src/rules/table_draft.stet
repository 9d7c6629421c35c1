// A table of printed results as it's pasted into its form.
import unicode
import ./change { NewExperiment }
import ./experiment { Evidence }
import ./mistake { Mistake }
import ./pasted_table { Cell, read_table }
import ./study { Study }

pub data TableDraft { text: Text = "", metric: Text = "", source: Text = "" }

pub fn TableDraft.cells(self) -> List<Cell> {
  read_table(@text, unicode.trim(@metric), unicode.trim(@source))
}

// A result that's already entered is left alone.
pub fn TableDraft.new_experiments(self, study: Study) -> List<NewExperiment> {
  cells = @cells().filter(cell => is_new(cell, study))
  if cells.is_empty() {
    fail Mistake { message: "There are no new results in that table." }
  }

  cells.map(it => NewExperiment { label: it.label, evidence: Evidence { printed: it.printed } })
}

pub fn is_new(cell: Cell, study: Study) -> Bool { study.id_of(cell.label) is none }
