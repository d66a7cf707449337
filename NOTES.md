# Notes

## Open questions
None.

## Rules that must always hold
1. A probe reads the field that it asked for, wherever that has moved. It never reads some other field, or one of another kind as if it were the expected one.
2. A path that could mean two different places is refused, and never guessed, even if one of them is hidden behind an opaque pointer.
3. A missing required field stops the binding. A missing optional field reads as absent, and nothing else does.
4. A number is exactly what the program stored, or else I'm told that it cannot fit. One that fits is never refused.
5. Nothing in the inspected memory can crash the probe, and a bad pointer only spoils the fields behind it.
6. Reading looks up no names and allocates nothing, apart from a place for the readings if the caller doesn't give one. Reading many records reuses that place, and allocates nothing for each record.
7. A walk gives just the records that the list links, in order and each once, wherever the links have moved. If I name a ring's head rightly, it's never one of them.
8. A walk says "complete" only if it gave the whole list.
9. A batch starts just after the last item that I was given, and skips nothing.
10. A walk ends, and can't crash, whatever is in the memory, and even if that changes between batches.
11. Walking takes time in proportion to the items given. It looks up no names, and allocates only the place for the addresses. For a walk in batches, the time spent so far is always in proportion to the items and batches given.

## Other rules

### Descriptions
- A record holds itself if it does so directly or through other records, anonymous records or arrays, even if its size is 0. A pointer, or an array of length 0, holds nothing. The flaw names a record that holds itself, and any other flaw is reported first.
- Anonymous records can be nested to any depth. An array can have up to 256 dimensions, and a description with more is refused.

### Paths and aliases
- An index is decimal, even with a leading 0, unlike in C. A path can't name a field that has white space or any of `.->[]` in its name.
- A path or an alias that isn't in the expected types is a mistake in the probe, even if it's optional. So is one that has two meanings there.
- An alias is matched against the path as it was written, so aliases don't apply to each other. It only applies in a record that the whole path goes through.
- A named nested record is only searched if a path or an alias names it.
- An index past the end of the running version's array is a missing field. A flexible array has to be described with the length that may be read.

### Binding
- The binding is refused for the first path, in the probe's order, that can't be bound. If several reasons apply, it's ambiguous before it's of another kind, and of another kind before it's missing.
- Ambiguity is judged on the whole path. A name that's repeated is fine if the rest of the path matches under only one, or leads to the same place under both. Two candidates in one place are ambiguous if their widths or signs differ. A field has no priority over one in an anonymous record, and a name has none over its alias.
- The kinds are integer, float, pointer, array and record. Sign and width aren't part of a kind, and nor is what a pointer points to. A field that has changed kind, such as a record that became a pointer, stops the binding even if it's optional, but is ignored if another candidate has the right kind.
- A field hasn't changed kind if an alias allows the kind that it has. With the alias `cred->uid`, the path `cred.uid` is just missing if `cred` is a record or a pointer, and has no `uid`.
- A path that would have to follow an opaque pointer is refused as of another kind, even if another mix of its names finds a field, or a typed pointer has the same name and place.

### Reading
- Infinities fit in a 32-bit float. A NaN's payload is never kept, at either width.
- A stored pointer of 0 is null, so a ring whose head is at address 0 ends with "null". But the caller may read a root record at address 0.
- A field is readable if its own bytes are in the memory, even if the rest of its record isn't. Addresses never wrap around.

### Walks
- A walk's paths are found as a probe's are, and its owner and its item each as a root record is. A refusal is for the first of these that fails: the owner, the item, first, next, link and head.
- The paths' types are compared once all of them are found. The first path whose type doesn't agree is refused as of another kind or, in the expected types, is a mistake in the walk.
- Whether a link or a head belongs to another list is checked after the types. The paths are compared by whole names and the values of indexes.
- A head that's the pointers' record in the expected types has to be their record in the running ones too, even if it's the owner.
- A link's or a head's running candidates of the wrong record are ignored only if it has one of the right record, and first and next are found and point to one record.
- If a path has several types in one place, as in a union, the candidates count as one. It's enough that one of a link's or a head's is the right record, though in the expected types two different records are a mistake. If first or next could point to two different records, it's refused as of another kind. An opaque pointer beside a typed one is ignored where first or next ends.
- An item counts only if its next pointer can be read, so it isn't given if there's a null on the way to that.
- If first, or then head, can't be reached, there are no items. A head is only compared with, so its own bytes needn't be in the memory.
- Any other ending comes before "limited", even with a limit of 0.
