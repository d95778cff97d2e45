// A plain model of a run's report.
import faketree { Error, Escape, OpenHandle, Operation, Report }
import ../helpers/pictures { Picture, differences, picture_of_model }
import ./files { Model, Trail, is_under }

// What a run's report is made from.
pub data Ledger { start: Picture, permitted: List<Text>, escapes: Set<Escape> = Set() }

pub fn Ledger.forbids(self, path: Str) -> Bool { @permitted.all(top => not is_under(path, top)) }

pub fn Ledger.add_escapes(edit self, operation: Operation, path: Str, trail: Trail) {
  for real_path in trail.touched {
    if @forbids(real_path) {
      @escapes.add(Escape { operation, path, real_path, links: trail.links.keys() })
    }
  }
}

pub fn expect_right_report(report: Report, model: Model, ledger: Ledger, power_cut: Error?) {
  outside = report.changes.filter(change => ledger.forbids(change.path()))
  expect report.changes == differences(ledger.start, picture_of_model(model))
  expect report.forbidden_changes == outside
  expect Set.of(report.escapes) == ledger.escapes and report.escapes.size == ledger.escapes.size

  open = model.handles.filter_map(handle => handle).map(handle => {
    real_path = model.path_of(handle.file)
    OpenHandle { path: handle.path, real_path, can_write: handle.can_write }
  })

  expect report.open_handles == open
  expect report.power_cut == power_cut
  expect report.is_clean()
    == (ledger.escapes.is_empty() and (open.is_empty() or power_cut is not none))

  // Whatever the model thinks was touched, nothing outside changes without an escape to explain it.
  for change in outside {
    expect report.escapes.any(escape => is_under(change.path(), escape.real_path))
  }
}
