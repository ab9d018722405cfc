// The funds that contributions are paid to.
import error
import json { Json }
import sql
import server/db { Page, Tx }
import server/http { Created }
import server/verbs { Verbs }
import ./access { Clerk, Viewer }
import ./api { Added, Name, Only, Paging }

pub fn add_routes(edit router: http.Router<Text>) {
  router.query("GET /funds", list_funds)
  router.change("POST /funds", add_fund)
}

data Fund is Json, sql.Row { id: Int, name: Text }

fn list_funds(viewer: Viewer, edit tx: Tx, _: Only<Paging>, paging: Paging) -> Page<Fund> {
  tx.page<Fund>(access.funds(viewer), "id", paging.page())
}

data NewFund is Json { name: Name }

fn add_fund(clerk: Clerk, edit tx: Tx, new: NewFund) -> Created<Added> {
  added = tx.execute_one<Added>("""
    insert into {access.funds_to_edit(clerk)} (name) values ({new.name})
    on conflict (name) do nothing returning id
    """)
  Created(added else fail error.conflict("Another fund has that name.", code: "name_taken"))
}

pub fn must_exist(edit tx: Tx, clerk: Clerk, id: Int) {
  if tx.find<Fund>(access.funds_to_edit(clerk), id) is none {
    fail error.new(422, "There's no fund {id}.", code: "unknown_fund")
  }
}

pub fn names(edit tx: Tx, viewer: Viewer) -> Map<Int, Text> {
  Map.of(tx.all<Fund>("select * from {access.funds(viewer)}"), fund => (fund.id, fund.name))
}
