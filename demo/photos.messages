# A photo app
save = Save
welcome = Welcome back, {name}!
shared = Shared {n, plural, =0 {nothing} one {# photo} other {# photos with {friend}}}
hint = Type \{date\} to add today's date.\nTry it!
broken = Goodbye, {name
quit = Quit
