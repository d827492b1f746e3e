// A statement on its way to being lodged.
import server/store
import ./people { Stamp }
import ./statement { Statement }

pub type Draft { pub readonly statement: Statement, pub readonly prepared: Stamp }

pub Draft is store.Row

pub fn Draft.new(take statement: Statement, prepared: Stamp) -> Draft {
  Draft { statement, prepared }
}
