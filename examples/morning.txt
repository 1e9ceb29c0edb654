# Bo waits for Ann, which holds back the ID card until she has committed.
0 housing  ann: add hall/elm 1; require hall/elm <= 2; work 6; set room/ann Elm 12
0 housing  bo:  set room/bo Elm 14; add hall/elm 1; require hall/elm <= 2
1 id       card-bo: read room/bo; set card/bo 100002
