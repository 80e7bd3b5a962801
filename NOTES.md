# Notes

## Open questions
- **How long can the host take to act on a call that got no answer?** The worker supposes 30 seconds
  (`--settle`). If the real host can take longer, a straggler could land after its removal was
  confirmed.
- **Who watches the agenda once the worker has ended?** Nobody. It watches for a minute after it
  publishes (`--watch`). To act on a later reclassification, the clerk runs it again.
- **Are a confidential item's title and minutes confidential too?** The worker supposes so, and shows
  only its number.

## Rules that must always hold
1. The minutes go out only when every link in them works.
2. The minutes go out only when a fresh check of the agenda shows that every item in them is public.
3. Once an item is known to be confidential, its uploads stop and nothing more of it is sent.
4. A confidential item's files are taken off the host, even one whose upload finished after it was
   canceled, or whose reply was lost.
5. If a removal can't be confirmed, even during shutdown, I'm told exactly which files may still be
   exposed.
6. The minutes give away nothing about a withheld item but its number.
