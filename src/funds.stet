// The funds that contributions are paid to.
import error
import json { Json }
import server/db { Tx }
import server/http { Created, SignedIn }
import server/verbs { Verbs }
import ./access
import ./api { Added, Name }

pub fn add_routes(edit router: http.Router<Text>) { router.change("POST /funds", add_fund) }

data NewFund is Json { name: Name }

fn add_fund(caller: SignedIn<Text>, edit tx: Tx, new: NewFund) -> Created<Added> {
  added = tx.execute_one<Added>("""
    insert into {access.funds_to_edit(caller)} (name) values ({new.name})
    on conflict (name) do nothing returning id
    """)
  Created(added else fail error.conflict("Another fund has that name.", code: "name_taken"))
}
