// Physicists supply the half-life. No level is stored, so a change applies to every piece at once.
import error
import json { Json }
import server/db { Tx }
import server/http
import server/verbs { Verbs }
import ../access { Crew, Physicist }
import ../records
import ../units { HalfLife }

pub fn add_routes(edit router: http.Router<Text>) {
  router.query("GET /half-life", show_half_life)
  router.change("PUT /half-life", set_half_life)
}

data Decay is Json { days: HalfLife }

fn show_half_life(_: Crew, edit tx: Tx) -> Decay {
  Decay { days: error.found(records.find_half_life(edit tx)) }
}

fn set_half_life(physicist: Physicist, edit tx: Tx, decay: Decay) -> Decay {
  tx.execute("""
    insert into {access.half_life_for(physicist)} (days) values ({decay.days})
    on conflict (is_only_row) do update set days = excluded.days
    """)
  decay
}
