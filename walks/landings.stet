// Whether the types of a walk's paths agree, in the expected version or a running one.

part of walks

// Where a path leads in one version, and the records that are there or are pointed to from there.
data Landing { path: Text, site: Site, records: List<Text> }
data Landings { first: Landing, next: Landing, link: Landing, head: Landing? }

fn Landing.is_only(self, record: Str) -> Bool {
  not @records.is_empty() and @records.all(each => each == record)
}

// The one record that both pointers point to, if they were found.
fn common_record(first: Landing?, next: Landing?) -> Text? {
  (some(first_at), some(next_at)) = (first, next) else return none
  record = try first_at.records.first()
  if first_at.is_only(record) and next_at.is_only(record) { record } else { none }
}

// The first path whose type doesn't agree with the link's. A pointer that could be to either of two
// records doesn't, since there's no telling which it's used for.
fn Landings.first_misfit(self, head_record: HeadRecord, owner: Str) -> (Role, Text)? {
  record = @link.records.first_where(each => @first.is_only(each)) else return (:first, @first.path)
  if not @next.is_only(record) { return (:next, @next.path) }
  if not @link.site.pointers.is_empty() { return (:link, @link.path) }
  if @head is some(head) and not head.records.has(head_record.name_given(record, owner)) {
    return (:head, head.path)
  }

  none
}
