// Whether the types of a walk's paths agree, in the expected version or a running one.

part of walks

// Where a path leads in one version, and the records that are there or are pointed to from there.
data Landing { path: Text, site: Site, records: List<Text> }

// There's one for each path that the walk has.
data Landings { first: Landing, next: Landing, link: Landing?, head: Landing? }

fn Landing.is_only(self, record: Str) -> Bool {
  not @records.is_empty() and @records.all(each => each == record)
}

// The one record that both pointers point to, if they were found.
fn common_record(first: Landing?, next: Landing?) -> Text? {
  (some(first_at), some(next_at)) = (first, next) else return none
  record = try first_at.records.first()
  if first_at.is_only(record) and next_at.is_only(record) { record } else { none }
}

// The first path whose type doesn't agree with the link's, or the item's if there's no link. A
// pointer that could be to either of two records doesn't, since there's no telling which it's used
// for. `owner` and `item` are this version's names for those records.
fn Walk.first_misfit(self, landings: Landings, owner: Str, item: Str) -> (Role, Text)? {
  Landings { first, next, link, head } = landings
  record = first.records.first() else return (:first, first.path)
  is_linked = if link is some(landing) { landing.records.has(record) } else { record == item }
  if not (is_linked and first.is_only(record)) { return (:first, first.path) }
  if not next.is_only(record) { return (:next, next.path) }
  if link is some(landing) and not landing.site.pointers.is_empty() { return (:link, landing.path) }
  if (@head, head) is (some(wanted), some(landing))
      and not landing.records.has(wanted.record_given(record, owner)) {
    return (:head, landing.path)
  }

  none
}
