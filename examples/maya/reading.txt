student: Maya
reading: Bereshit, Genesis 1:1-8
start: 2027-01-10
ceremony: 2027-03-13

practice: Sun 30
practice: Mon Wed Thu 20
off: 2027-02-14..2027-02-20
knows: sof pasuk

# phrase | words | melody patterns | opening words
1:1a | 3 | etnachta                | Bereshit bara
1:1b | 4 | sof pasuk               | et hashamayim
break
1:2a | 8 | revia, katon, etnachta  | Veha'aretz hayetah
break
1:2b | 6 | katon, sof pasuk        | veruach Elohim
break
1:3  | 6 | etnachta, sof pasuk     | Vayomer Elohim yehi or
break
1:4a | 6 | tevir, etnachta         | Vayar Elohim
1:4b | 6 | katon, sof pasuk        | vayavdel Elohim
break
1:5a | 7 | katon, etnachta         | Vayikra Elohim la'or
break
1:5b | 6 | sof pasuk               | vayhi erev
break
1:6a | 6 | katon, etnachta         | Vayomer Elohim yehi rakia
1:6b | 5 | katon, sof pasuk        | vihi mavdil
break
1:7a | 4 | segol                   | Vaya'as Elohim
break
1:7b | 6 | revia, katon            | vayavdel bein hamayim
1:7c | 5 | katon, etnachta         | uvein hamayim
1:7d | 2 | sof pasuk               | vayhi chen
break
1:8a | 4 | tevir, etnachta         | Vayikra Elohim larakia
1:8b | 6 | sof pasuk               | vayhi erev
