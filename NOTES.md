# Notes

## Open questions about the spec
- **Do an article's links have an order, and can one repeat?** The spec doesn't say, and gap coding
  can keep neither. Links are taken to be a set. They may be given in any order and come back in
  ascending order. A repeated link is refused, so that nothing is dropped silently.
- **What counts toward "bits per link"?** Here it's the whole archive, including the index and the
  table that restores the original numbers. The report also shows each part.

## Rules that must always hold
1. Unpacking gives me exactly the links that I packed, under my own article numbers.
2. Looking up one article gives me the same links as unpacking everything.
3. An archive that's cut short or damaged is refused. It never gives me wrong links or a crash.
4. A lookup is quick, because it never follows more than three copies.
5. The bits per link that I'm told are those of a real archive, with nothing left out.
6. Ten million links take seconds, and a hundred million fit in an ordinary computer's memory.

## Other rules
