# Notes

## Open questions about the spec
- **Is permission given for each recording, or for all of a speaker's?** It's given for each
  recording, so a new one permits nothing. A withdrawal may cover one, several or all of them.
- **Which derived files does a withdrawal of one use set aside?** Those that were made for that
  use, and all that was made from them. A file that was made for another use stays, and no longer
  permits the withdrawn one.
- **Does permission that's given again bring anything back?** No. What was stopped, set aside or
  listed for recall stays so, and staff run the job again.
- **Who may record a family's wishes?** Anyone who can open the socket. Staff are trusted to name a
  recording's speakers, and the true use and recipient.

## What must always hold
1. Something made from recordings permits only the uses that all its sources permit.
2. If a speaker hasn't said yes to a use, the answer is no.
3. Once a withdrawal is acknowledged, nothing that it affects is released, even by a job that was
   finishing at that moment, and even after a power cut.
4. A withdrawal stops the affected jobs, sets aside what they made, and lists every affected copy
   that was handed out.
5. An original recording is never altered.
6. A job gets no recording but those that it named.
