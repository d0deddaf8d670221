# unevensort

Sorts records across simulated machines of uneven size, as SPEC.md describes. So far it reads the
records and sorts them on one machine.
