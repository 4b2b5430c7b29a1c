# Notes

## Open questions
SPEC.md is a short brief. These are the choices that the owner may want to make differently.

- **How do queries arrive?** As SQL text, in the style that desktop databases write it. The program doesn't open their own files.
- **Is text compared with regard to case?** Yes, as in standard SQL. Some desktop databases ignore case, and there `'Paris'` and `'paris'` are the same condition.
- **Does the order of columns matter?** Yes, and their names don't. Two queries that give the same columns in another order aren't duplicates.
- **Do keys count?** No. Queries are compared on every database that fits the columns, so a join that only a key makes redundant is kept.

## Rules that always hold
1. Two queries are called duplicates only with a mapping in each direction that anyone can check, and then they give the same rows on every database, even one with nulls.
2. A query is filed as narrower than another only if the other gives every row that it gives.
3. A counterexample really gives a row in one query that the other lacks.
4. A search that runs out of steps is recorded as undecided, and never as a yes or a no.
5. A query's reduced form gives the same rows as the query.
6. What I was told is filed stays filed. A crash, a full disk or another run never leaves half a change, and a damaged catalog is refused and not written over.
7. A query that uses more than joins and equalities is refused by name, and never filed as something simpler.
