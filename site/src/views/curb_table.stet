// Every planned curb, in the route's order, to search, sort and download.
import browser
import csv
import fields
import icons { Icon }
import extra/data_table
import ../desk
import ../focus
import ../rules/verdicts { Status, Verdict }
import ../sample/days
import ./parts { StatusBadge }
import ./reasons
import ./wording

// `stop` counts from 1, in the planned order, which is also the order of the verdicts.
pub data Row { stop: Size, name: Text, lifts: Size, bins: Size, status: Status }
pub Row is fields.Fields

live rows = List.filled_by(desk.review.verdicts.size, i => row_for(i + 1, desk.review.verdicts[i]))

fn row_for(stop: Size, verdict: Verdict) -> Row {
  Row {
    stop,
    name: wording.curb(desk.town, verdict.curb),
    lifts: verdict.evidence.lifts,
    bins: verdict.evidence.bins,
    status: verdict.status,
  }
}

pub view CurbTable() {
  live columns = [
    data_table.column("stop", "#", width: 48, searchable: false),
    data_table.column("name", "Curb", width: 166),
    data_table.column("lifts", "Lifts", width: 58, searchable: false),
    data_table.column(
      "status",
      "Status",
      options: Status.all.map(it => data_table.FilterOption { value: it.name, label: it.label }),
      width: 88,
    ),
  ]
  live table = data_table.table(@rows, row => "{row.stop}", @columns, is_paged: false)

  <div class="one-line table-tools">
    <data_table.Search table={@table}/>
    <data_table.Filter table={@table} field="status"/>
    <button
      class="icon"
      aria-label="Download every curb"
      data-tip="Download every curb as CSV"
      on.click={download()}
    >
      <Icon name={icons.download}/>
    </button>
  </div>
  <data_table.Table table={@table} label="Planned curbs" class="curb-table" cards={false}>
    view cell(row, field) {
      match field {
        "name" => <button
          class="link"
          on.click={focus.go_to(desk.review.verdicts[row.stop - 1].curb)}
        >
          {row.name}
        </button>
        "lifts" => "{row.lifts}/{row.bins}"
        "status" => <StatusBadge status={row.status}/>
        else => "{row.stop}"
      }
    }
  </data_table.Table>
  <UnplannedBlocks/>
}

// These have no row in the table, so this is how the keyboard gets to them.
view UnplannedBlocks() {
  live curbs = desk.town.curbs().filter(curb => {
    curb.is_forward and not desk.route.stops.any(stop => stop.block == curb.block)
  })

  <p class="unplanned">
    <span class="muted">"Blocks with no homes:"</span>
    for curb in @curbs key curb {
      <button class="link" on.click={focus.go_to(curb)}>{desk.town.street(curb)}</button>
    }
  </p>
}

fn download() {
  var sheet = csv.Writer.for_people(',')
  sheet.write_row(["Curb", "Status", "Lifts", "Bins", "Reason", "Warning", "Promised"])
  for i, row in @rows {
    verdict = desk.review.verdicts[i]
    reason = reasons.reason_for(verdict)
    warning = desk.stretch_that_may_explain(verdict)
        .map(it => "Check first. {reasons.check_first(it)}")
      else ""
    promised = wording.addresses(desk.town, desk.review.errand(verdict.curb)?.promised else [])
    sheet.write_row([
      row.name,
      row.status.label,
      "{row.lifts}",
      "{row.bins}",
      reason,
      warning,
      promised,
    ])
  }

  // The mark at the start tells a spreadsheet that the text is UTF-8.
  Files.download(File(["\u{feff}{sheet.take_text()}"], "curbs-{days.date_of(desk.day_number)}.csv"))
}
