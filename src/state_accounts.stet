// An account's row: its count of writes, its totals and whether it's leaving.
part of state

pub type Standing =
  | active
  | leaving(ExportId)  // Frozen at this export's closing time.
  | erased             // The row stays, so that the name isn't used again.

pub data Account {
  revision: Revision = 0,  // At revision 0, every account is empty.
  records: Int = 0,
  bytes: Int = 0,
  last_export: ExportId = 0,
  standing: Standing = :active,
}

pub fn Account.check_present(self) {
  if @standing is :erased { fail Rejection.gone }
}

fn Account.check_writable(self) {
  @check_present()
  if @standing is :leaving(_) { fail Rejection.frozen }
}

pub fn State.account(self, owner: Str) -> Account { @accounts.get(owner) else Account {} }

pub fn State.is_erased(self, owner: Str) -> Bool { @account(owner).standing is :erased }

pub fn State.mark_erased(edit self, owner: Str) {
  @accounts.put(owner, Account { ..@account(owner), records: 0, bytes: 0, standing: :erased })
}

pub fn State.set_standing(edit self, owner: Str, standing: Standing) {
  @accounts.put(owner, Account { ..@account(owner), standing })
}

pub fn State.new_export_id(edit self, owner: Str) -> ExportId {
  var account = @account(owner)
  account.last_export += 1
  @accounts.put(owner, account)
  account.last_export
}
