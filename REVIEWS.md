# Reviews

## 2027-01-07, at 4e58073
**No bug found.** Everything was tried from a separate program that imports the package.

### What I tried
- **Walks with known answers:** shuffled rings of 0 to 129 items, ending at the head, a null, a wild pointer or a loop to each item. Each was walked in one call and in batches of nine sizes, with limits of 0 in between and a copy of the walker at each batch.
- **Walks' times:** one and four million items, in batches of 1, 100 and the largest limit, with and without a loop. The time was linear. I also started two million walks from one bound walk on real threads.
- **Reading:** 150 random structs that GCC laid out, with unions, packing and bit fields, read as other widths and signs and compared with C's values. Also floats at the edges of 32 bits, and `fold` at the edges of its blocks and runs.
- **Odd and large input:** malformed paths, unusual names, a million records, 200,000 fields, paths or fields of one name, five million nested anonymous records, and arrays of 256, 257 and a million dimensions.
- **README.md's four examples,** and the demo.

### For the owner to decide
None of these breaks a rule. The walks are of a task's `children`, linked by `sibling`, as in README.md.

1. **If the memory changes between batches, a walk can go wrong in more ways than README.md listed.** The owner at 0x1000 has `children` at 8, and five 64-byte items from 0x1040, with `sibling` at 24. Take a batch of 2, make one change, and go on:
   - Move the second item to the end of the ring. The walk gives nothing and says "complete", though three items that were always in the list were never given.
   - Move it to the end of the ring of a task at 0x1200. The walk gives 0x11f0, which is no record, then that task's items, and says "looped".

   You keep the memory unchanged, so this is allowed, and README.md now says it. Is a warning enough, given that the first case looks like success?
2. **A link or a head that moves into a record of its own name can't be bound, unless it's at that record's start.** Say `sibling`, at 24, becomes a record with the `list_head` in its field `node`, at 8. With the alias `sibling.node`, the walk is refused: "sibling is ambiguous: it could be byte 24, or byte 32". Both are records, though the list's pointers can only point to the second. The same goes for `children` and `children.list`. Should the pointers' type settle it?
3. **A walk whose types agree is trusted, even if its paths belong to different lists.** With `children` written for the link, and `sibling.next` for next, a ring of 0x1040 and 0x1080 gives 0x1050, which is no record, and "null". With the head left out, or written as `sibling`, it gives both items, then 0xff0 and "looped". Should next have to be inside the link, and first inside the head?
4. **A renamed root is silent if everything is optional.** If `task` becomes `task_struct` and has no alias, such a probe binds and reads only "absent", and an optional walk is absent. NOTES.md says so. Should it be refused?
5. **Deciding that a path is missing can take exponential time, if its aliases overlap.** I took an optional path through a random mix of a record's own pointers `p` and `q`, whose last field is gone. The running record also has such pointers `r` and `s`. The aliases are `r`, `q` and `p.x` for `p`, `r` and `s->p` for `q`, `r` for `p->q`, and `s` for `q->q`. Binding takes 0.3 s with 40 pointers, 16 s with 60 and 106 s with 70. No real probe looks like that, and 1,000 pointers with two plain aliases take 22 ms. It only matters if strangers write your probes.

## 2027-01-07, again, at 8777dfd
**No bug found.** I looked where the review above didn't, again from a separate program that imports the package.

### What I tried
- **Refactored versions with known answers:** 1,500 pairs, in which fields were renamed, resized, dropped, or moved into a record or behind a pointer, with aliases to match. Probes had up to 200 paths, which shared long chains of pointers. Records had about 64 fields, or well over or under, and descriptions about 256 records, or well over or under. Names were long, not ASCII, or had control characters. All 8.7 million readings were right, by `read`, `read_each` and `fold`.
- **Other builds:** all of those pairs in a release, 150 more in JavaScript, WebAssembly and a development build, and 40 under Valgrind. `stet prove deps` also passes in the importer.
- **Real lists:** 60 builds of a C program, at 32 and 64 bits, with shuffled and packed fields. Their types came from the debug information, and their memory from the running program. SLIST, LIST, STAILQ and TAILQ from sys/queue.h, a kernel's ring in both directions, and a hash bucket's `hlist` were all walked rightly, in one call and in batches.
- **The rest:** 5 GB of memory, a field at the end of the largest record, a function that fails partway through `read_each` or `fold`, a `fold` inside a `fold`, and a description with thousands of flaws.

### For the owner to decide
None of these breaks a rule. The numbers go on from the list above.

6. **A ring can't be walked rightly unless its head is a nested record of the link's type.** That leaves out two common kinds. The only walk that's accepted for them has no head, and it gives an address that's no item. In each example, the items are at 0x1040 and 0x1080, and the ring ends at 0x1020.
   - **The head is the owner itself,** as with a kernel's global `list_head`, or a dummy item. No path can name it. With the owner `list_head`, first `next` and the link at 8, the walk gives both items, then 0x1018 and "looped".
   - **The head is of another type,** as in sys/queue.h's CIRCLEQ, whose last item points at the queue's own record. Naming that as the head is a mistake in the walk. With no head, next at 16 and a 0 at 0x1030, the walk gives both items, then 0x1020 and **"complete"**. Each of my 60 builds gave a false item, and 47 of them said "complete".

   Both walk rightly if you add a made-up record or field to each version's description, but README.md doesn't say so. Should a head be allowed to be the owner, or a record of any type?
7. **An opaque pointer can turn a refusal into a choice.** Take `parent->pid`, with the alias `real_parent` for `parent`, on a version that has `parent` at 0 and `real_parent` at 8. That's refused as ambiguous. But if the description gives `parent` as opaque, it binds, and reads the pid of `real_parent`, which is another task. The path `parent` alone is still refused there. NOTES.md allows this, since the whole path matches under only one name. Should a pointer that can't be followed still count against the other?
8. **A pointer that now leads to a different record is followed without warning.** If `parent` pointed to a `task`, and now points to a `group` that also has a `pid`, then `parent->pid` reads the group's, although `task` is still there. NOTES.md says that only the root is found by its name, while a walk does compare its pointers' records. Should it be refused when the expected record still exists, and the pointer leads to another?
