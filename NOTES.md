# Notes

## Rules that must always hold
Comments in src cite these by number. Rules 1 to 5 are about searches and plans alike.

1. Every pair that I'm offered has, between its two tulips, every trait that I asked for.
2. On every day that I'm told to make a cross, the seed parent is flowering and the pollen is fresh or in usable storage. A plan also counts expected flowering and pollen to collect. Neither plant is sterile in its role or discarded, and a lost one only ever gives stored pollen.
3. I'm never offered two tulips that share an ancestor within the generations that I chose, counted from both. A tulip counts as its own ancestor, so that always rules out a selfing, and from one generation on, a parent with its offspring. An ancestor counts even if it's lost or discarded.
4. A cross and its reverse never mix their attempts or their seeds.
5. No suitable pair is left out in favor of a worse one, none is listed twice, and the pollen goes in the direction that ranks better. A failed attempt never moves its cross up. If I ask a plan for new crosses only, I'm offered none that has a recorded pollination, and this rule holds among the rest.
6. No tulip is ever recorded as its own ancestor.
7. Only people with a token see or change the records, and only a breeder or an admin searches for pairs or asks for a plan. Once a token is revoked or replaced, no work begins for it, even for a request that was already being sent.
8. Nothing but the current `ADMIN_TOKEN` ever signs in as account 1.
9. If the list of accounts says that one has no token, nobody can sign in as it until an admin gives it one.
10. Pollen that's collected on any day that a plan gives, in a pair or in the work list, comes from a growing tulip that's then in flower, by recorded or expected dates. It's usable on every day given for the crosses that it serves.
11. An expected flowering never overrides a recorded one, or passes for one.
12. If I set a tulip back to `growing`, I get the answers that I'd have got had it never been marked.
13. A write that I repeat under the same key within 365 days is done once. Only asking for a token makes a new one each time.
14. Once `DELETE /tokens` has given 204, only `ADMIN_TOKEN` signs in until account 1 gives out a token, whatever others were sending meanwhile. That counts from the first reply: a repeat under the same key gets the first 204, and revokes nothing more.
15. The kind or number of spaces between words never changes which pairs I'm offered, or tells two names apart. Tulips that were recorded while it did keep their names, can be corrected, and are all listed for the name that they now share. No other tulip can take it while one of them has it, not even one that had it and was renamed.

## Other rules
- Either parent may be unknown, and both may be the same tulip. Unknown parents never make two tulips related.
- A tulip that has every wanted trait can be paired with one that has none.
- A season is a calendar year. A tulip has one flowering a year, which can't run over New Year.
- "Today" is the date in the Netherlands. Neither a collection of pollen nor a pollination can be dated after today.
- A pollination is a record of what was done, so it's accepted even if the search wouldn't have offered it, as for a selfing. It doesn't use up a lot of pollen, or change a tulip's fertility.
- A pollination's parents can't be corrected. Delete it and record it again.
- A tulip can't be deleted while it's a recorded parent, or has pollen lots or pollinations. Its flowering dates are deleted with it.
- A search, a plan or a list names the first parameter that it doesn't take ahead of any other fault in its query.
- A name or a location has up to 100 characters, and a tulip has up to 100 traits of up to 60 characters. A trait is counted as it's stored, where ß is ss. One pollination has up to 100,000 attempts and 100,000,000 seeds.
