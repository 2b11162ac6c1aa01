// Every bidder in the sale.
import fields
import icons { Icon }
import extra/data_table
import ../../src/bidders { ListedBidder }
import ../../src/people { Person }
import ../../src/planes { ListedPlane }
import ./bidder_forms { NewBidderDialog }
import ./layout { Shell }
import ./people_list { count_readers }

data BidderRow { id: Text, name: Text, planes: Text, owed: Int, readers: Int }

BidderRow is fields.Fields

fn BidderRow.new(bidder: ListedBidder, all_planes: [ListedPlane], everyone: [Person]) -> BidderRow {
  BidderRow {
    id: bidder.id,
    name: bidder.firm.name,
    planes: bidder.planes.join(", "),
    owed: all_planes.sum(
      plane => plane.outlook.remedy.gaps.count(gap => gap.bidder_id == bidder.id)
    ),
    readers: count_readers(everyone, bidder.id),
  }
}

view BiddersScreen() at "/bidders" in Shell {
  live listed = await Server.bidders.list()
  live all_planes = await Server.planes.list()
  live everyone = await Server.people.list()
  live rows = @listed.map(bidder => BidderRow(bidder, @all_planes, @everyone))
  live columns = [
    data_table.column("name", "Bidder"),
    data_table.column("planes", "Bidding on", cell_class: "wrap"),
    data_table.column("owed", "Behind its rivals by"),
    data_table.column("readers", "People who can sign in"),
  ]
  live table = data_table.table(@rows, row => row.id, @columns, default_sort: "name")
  var is_adding = false

  <title>"Bidders"</title>
  <header>
    <hgroup><h1>"Bidders"</h1><p>"Only the deal team sees this list."</p></hgroup>
    <button class="primary" on.click={@is_adding = true}>
      <Icon name={icons.plus}/>"Add a bidder"
    </button>
  </header>
  <data_table.Table table={@table} label="Bidders" empty="No bidders have been added yet.">
    view cell(row, field) {
      match field {
        "name" => <a class="row-link" href="/bidders/{row.id}">{row.name}</a>
        "owed" if row.owed > 0 => <span class="badge warning">
          {row.owed.with_noun("sheet", "sheets")}
        </span>
        "owed" => <span class="muted">"–"</span>
        "readers" if row.readers == 0 => <span class="badge danger">"Nobody"</span>
        else => "{@table.cell_text(row, field)}"
      }
    }
  </data_table.Table>
  if @table.page_count > 1 { <data_table.Footer table={@table}/> }
  if @is_adding { <NewBidderDialog on.close={@is_adding = false}/> }
}
