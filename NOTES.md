# Notes

## Open questions
SPEC.md is silent on these. Each says what the service does until the owner decides otherwise.

1. **How does underuse shrink a permit?** Each permit has its own rule, which the owner enters. If
   the best of the last few seasons used less than a set share of the allotment, the allotment falls
   to that use plus some headroom. A permit without a rule never shrinks, and none ever grows.
2. **May an ordinary landing be logged over a limit?** No, since SPEC.md allows that only for an
   emergency. The log is refused until the owner raises the limit, or the guide takes that landing
   out and records it as an emergency. Until then the trip is charged by its route.
3. **Do guides count toward group size?** Yes, always. Group size also applies to a landing that
   isn't charged, such as lunch on a permit that only counts camps.
4. **Does a camp also count on the next morning's date?** No. It counts on the date that its night
   begins. If a manager charges for the morning too, list a landing on that date.
5. **What is a season?** A calendar year, with no opening or closing date.

## Rules that must always hold
1. One person on one date counts at most once against a permit, however many landings they make,
   and on however many trips.
2. Each permit is charged by its own method, for just the people who were there. A client who left
   early isn't charged for what came after.
3. A trip is accepted only if it fits every permit's season total and group size, and a trip that's
   refused takes no days.
4. An emergency landing is always recorded, even over the limit, and is never erased.
5. A projection never promises more days than we hold, and never cuts below what we used.
6. Only the owner changes a permit, and only the owner or a trip's own guides change that trip.
