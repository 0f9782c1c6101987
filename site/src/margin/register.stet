// The record of every volcano that's been tamed, every cork that's been lost and every medal.
import ../game
import ../rules/volcanoes { volcanoes }

import fields
import extra/data_table
import widgets/dialog

data Line { volcano: Text, standing: Text, corks_lost: Int, highest: Text, medal: Text }
Line is fields.Fields

fn line_about(volcano: Str) -> Line {
  record = game.records.about(volcano)
  Line {
    volcano,
    standing: if record.is_tamed { "Tamed" } else { "At large" },
    corks_lost: record.corks_lost,
    highest: if record.corks_lost == 0 { "—" } else { "{record.highest.with_commas()} feet" },
    medal: game.medals.best_score(volcano).map(score => "Won, scoring {score}") else "—",
  }
}

pub view Register(on.close) {
  live lines = volcanoes.map(volcano => line_about(volcano.name))
  live columns = [
    data_table.column("volcano", "Volcano", sortable: false),
    data_table.column("standing", "Verdict", sortable: false),
    data_table.column("corks_lost", "Corks lost", sortable: false, numeric: true),
    data_table.column("highest", "Greatest altitude", sortable: false, numeric: true),
    data_table.column("medal", "Medal", sortable: false),
  ]
  live table = data_table.table(@lines, line => line.volcano, @columns)

  <dialog.Dialog class="register" aria-label="The Register" on.close={on.close()}>
    <h2 tabindex="-1" autofocus>"Register of Tamings and Ascents"</h2>
    <data_table.Table table={@table} label="Volcanoes and their corks"/>
    <footer><button on.click={on.close()}>"Close"</button></footer>
  </dialog.Dialog>
}
