# Reviews

## 2027-01-07, at 4e58073
**No bug found.** Everything was tried from a separate program that imports the package.

### What I tried
- **Walks with known answers:** shuffled rings of 0 to 129 items, ending at the head, a null, a wild pointer or a loop to each item. Each was walked in one call and in batches of nine sizes, with limits of 0 in between and a copy of the walker at each batch.
- **Walks' times:** one and four million items, in batches of 1, 100 and the largest limit, with and without a loop. The time was linear. I also started two million walks from one bound walk on real threads.
- **Reading:** 150 random structs that GCC laid out, with unions, packing and bit fields, read as other widths and signs and compared with C's values. Also floats at the edges of 32 bits, and `fold` at the edges of its blocks and runs.
- **Odd and large input:** malformed paths, unusual names, a million records, 200,000 fields, paths or fields of one name, five million nested anonymous records, and arrays of 256, 257 and a million dimensions.
- **README.md's four examples,** and the demo.

### For the owner to decide
None of these breaks a rule. The walks are of a task's `children`, linked by `sibling`, as in README.md.

1. **If the memory changes between batches, a walk can go wrong in more ways than README.md listed.** The owner at 0x1000 has `children` at 8, and five 64-byte items from 0x1040, with `sibling` at 24. Take a batch of 2, make one change, and go on:
   - Move the second item to the end of the ring. The walk gives nothing and says "complete", though three items that were always in the list were never given.
   - Move it to the end of the ring of a task at 0x1200. The walk gives 0x11f0, which is no record, then that task's items, and says "looped".

   You keep the memory unchanged, so this is allowed, and README.md now says it. Is a warning enough, given that the first case looks like success?
2. **A link or a head that moves into a record of its own name can't be bound, unless it's at that record's start.** Say `sibling`, at 24, becomes a record with the `list_head` in its field `node`, at 8. With the alias `sibling.node`, the walk is refused: "sibling is ambiguous: it could be byte 24, or byte 32". Both are records, though the list's pointers can only point to the second. The same goes for `children` and `children.list`. Should the pointers' type settle it?
3. **A walk whose types agree is trusted, even if its paths belong to different lists.** With `children` written for the link, and `sibling.next` for next, a ring of 0x1040 and 0x1080 gives 0x1050, which is no record, and "null". With the head left out, or written as `sibling`, it gives both items, then 0xff0 and "looped". Should next have to be inside the link, and first inside the head?
4. **A renamed root is silent if everything is optional.** If `task` becomes `task_struct` and has no alias, such a probe binds and reads only "absent", and an optional walk is absent. NOTES.md says so. Should it be refused?
5. **Deciding that a path is missing can take exponential time, if its aliases overlap.** I took an optional path through a random mix of a record's own pointers `p` and `q`, whose last field is gone. The running record also has such pointers `r` and `s`. The aliases are `r`, `q` and `p.x` for `p`, `r` and `s->p` for `q`, `r` for `p->q`, and `s` for `q->q`. Binding takes 0.3 s with 40 pointers, 16 s with 60 and 106 s with 70. No real probe looks like that, and 1,000 pointers with two plain aliases take 22 ms. It only matters if strangers write your probes.
