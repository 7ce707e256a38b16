# Notes

## Open questions
- **Does a neutral piece that serves meat become meat?** The spec says that only a listed procedure changes a status, so here it stays neutral. A supervisor who holds otherwise should list a procedure from neutral to meat, and not permit that use.
- **What stops on a day of no work?** Only conversion work. Waiting times run on, and equipment can go out, be at an event and come back.
- **May rented equipment be converted?** It belongs to someone else, so never.
- **Does an event that is short keep what it did get?** Yes. Nothing is handed down to a lower priority.

## Rules that must always hold
1. A piece only serves food that the supervisor permits for the status that it has at the time.
2. Only the supervisor's listed procedures change a status, and no waiting time is cut short.
3. We never have more pieces out at once than we own or have rented.
4. Every conversion has a supervisor who is available, and busy with nothing else, for all of its work.
5. No conversion work is done on a day of no work.
6. An event never loses equipment to an event of lower priority.
7. An event gets our own equipment as it is before any is converted, and converted before any is rented. Whatever it still lacks is reported.
