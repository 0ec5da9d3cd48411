// Who has pledged what to one applicant.
import extra/data_table
import ../../share/backer { Backer }
import ../../share/money { dollars }
import ../../src/payments { Leaver }
import ../../src/studentship { Studentship }
import ./year_bars { hue_of }
import ./amounts { Amount, year_column }

pub view PledgeTable(studentship: Studentship, leavers: [Leaver]) {
  live columns = [data_table.column("name", "Professor", sortable: false, cell_class: "wrap")]
    + studentship.covers.map(cover => year_column(cover.year))
    + [data_table.column("total", "Total", numeric: true, has_data: false)]
  live table = data_table.table(studentship.backers, backer => backer.professor_id, @columns)

  <data_table.Table table={@table} label="Pledges" class="pledges">
    view cell(backer, field) {
      match field {
        "name" => <BackerName backer={backer} studentship={studentship} leavers={leavers}/>
        "total" => <b>{dollars(backer.total())}</b>
        else => for i, cover in studentship.covers if "{cover.year}" == field {
          <Amount amount={backer.amounts.get(i) else 0}/>
        }
      }
    }
  </data_table.Table>
  if @table.page_count > 1 { <data_table.Footer table={@table}/> }
}

view BackerName(backer: Backer, studentship: Studentship, leavers: [Leaver]) {
  live is_at_risk = leavers.any(it => it.professor_id == backer.professor_id)
  live position = studentship.backers.find_where(it => it.professor_id == backer.professor_id)

  <span class="person">
    <span class="swatch backer-{hue_of(@position else 0)}"></span>
    {backer.name}
    if backer.has_left {
      <span class="badge {if @is_at_risk { "danger" } else { "muted" }}">"Has left"</span>
    }
  </span>
}
