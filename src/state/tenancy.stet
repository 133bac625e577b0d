// Who may change a meter, who may hold one, and how many there may be.
part of state

// This bounds the work of closing an auction, which other writers have to wait for.
pub const max_meters = 2_000

fn keep_tenancy_rules(before: State, after: State, edit tx: Tx) {
  by_technician = tx.role >= technician_role
  staff_only = after.meters.all_changes(before.meters, (_, _, _) => by_technician)
  kept_staff_only = tx.keeps_rule("only a technician changes a meter", staff_only)
  proved require kept_staff_only

  to_tenants = after.meters.all_changes(before.meters, (_, _, meter) => {
    holder = tx.members.get(meter?.tenant else return true) else return true
    holder.role < technician_role
  })

  kept_to_tenants = tx.keeps_rule("no technician is given a meter", to_tenants)
  proved require kept_to_tenants

  // This one is only checked, since a proof can't tell which roles a change has set.
  appointed = tx.members.new_roles().filter(new => new.role >= technician_role)
  tx.guard_rule(
    "no tenant becomes a technician",
    not appointed.any(new => after.has_tenant(new.id)),
  )

  tx.guard_rule("there are at most 2,000 meters", after.meters.size() <= max_meters)
}

// Whether the member holds a meter, or had one in any auction.
pub fn State.has_tenant(self, member_id: Str) -> Bool {
  // Appointing and its rule both call this, so only these claims would notice a mistake in it.
  claim every name: Text {
    if @meters.row(name)?.tenant == member_id { result }
  }

  claim every key: MeterKey {
    if @posted_meters.row(key)?.tenant == member_id { result }
  }

  posted = @posted_meters.all_by(it => it.tenant_and_auction).under(member_id).limit(1)
  @meters.count_by(it => it.tenant, member_id) > 0 or not posted.to_list().is_empty()
}
