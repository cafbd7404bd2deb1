routers A B C D
link A B 1
link B C 1
link C D 1
link D A 3 delay 5ms

at 30s show
at 1m cut B C        # both ends know at once
at 2m repair B C
at 185s silence A B  # nobody is told
