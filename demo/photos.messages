# A photo app
save = Save
welcome = Welcome back, {name}!
shared = Shared {n, plural, =0 {nothing} one {# photo} other {# photos with {friend}}}
hint = Type \{date\} to add today's date.\nTry it!
broken = Goodbye, {name
quit = Quit
taken = {who, select, me {You} other {{name}}} took this on {day, date, MMM d}
help = Read the <a href="{url}">tips &amp; tricks</a>
