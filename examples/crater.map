# A small practice map. Times are in seconds, or minutes:seconds.
room landing, shaft, armory, lake, forge, vault, lair
checkpoint landing reload 4
checkpoint forge reload 6

ability dash
item bomb max 3

# My record at each trick: landed/attempts.
trick wall-jump 14/20
trick lake-skip 2/10
trick quick-kill 11/20
trick vault-clip 0/15

start landing
finish landing

passage landing <-> shaft 6
passage shaft -> armory 14
passage shaft -> armory 5 trick wall-jump miss 3
passage armory -> shaft 4
passage landing <-> lake 8
passage lake <-> forge 25
passage lake <-> forge 7 needs dash
passage lake -> lair 6 trick lake-skip miss 9
passage forge <-> lair 12
passage shaft -> vault 9 spends bomb
passage lake -> vault 4 trick vault-clip miss 5
passage vault -> shaft 10

pickup boots in armory 3 gives dash
pickup bomb-bag in forge 1.5 gives 3 bomb
objective idol in vault 2
objective dragon in lair 20 spends 2 bomb trick quick-kill miss 8
