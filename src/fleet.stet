// Every statement about the lab's machines.
import sql { Row }
import server/db { Page, PageRequest, Tx }
import server/tables

type Machines {}
Machines is tables.Shared { name = "machine" }

pub data Overview is Row { id: Int, name: Text }

pub fn list(edit tx: Tx, wanted: PageRequest) -> Page<Overview> {
  tx.page<Overview>(Machines.rows(), "name", wanted)
}
