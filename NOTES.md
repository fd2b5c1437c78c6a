# Notes

## Open questions
- **What does the catalog hold?** The spec doesn't say. Here it's a sorted map from keys to values.
- **How long may a chain be?** The spec gives no number. It's chosen when a store is made, and is
  16 changes by default.

## Rules that must always hold
1. I'm never given data from a damaged page, or from an old one whose checksum is valid.
2. A rebuilt page matches the lost one byte for byte, or I'm told that its chain is broken.
3. No page's chain is ever longer than its limit.
4. One bad page never takes the catalog offline. The request that finds it is still answered, and
   if it can't be rebuilt, only the requests that need it fail.
5. I'm told of each repair.
6. A change is saved whole or not at all, and once it's acknowledged, no crash loses it.
