id,sentence,translation,words,patterns
1,Kia ora!,Hello!,kia ora,
2,"Kia ora, e hoa.","Hello, friend.",kia ora; e; hoa,
3,"Mōrena, e hoa.","Good morning, friend.",mōrena; e; hoa,
4,"Ka kite, e hoa.","See you, friend.",ka kite; e; hoa,
5,He hoa.,A friend.,he; hoa,
6,He kurī.,A dog.,he; kurī,
7,He kurī tēnei.,This is a dog.,he; kurī; tēnei,He X tēnei
8,He ngeru tēnei.,This is a cat.,he; ngeru; tēnei,He X tēnei
9,He manu nui tērā.,That over there is a big bird.,he; manu; nui; tērā,He X tēnei
10,He keke tēnei.,This is a cake.,he; keke; tēnei,He X tēnei
11,He keke reka tēnei.,This is a sweet cake.,he; keke; reka; tēnei,He X tēnei
12,He reka te keke.,The cake is sweet.,he; reka; te; keke,He ADJ te X
13,Kei te kai te kurī i te keke.,The dog is eating the cake.,kei te; kai; te; kurī; i; keke,Kei te VERB
14,He ringa tēnei.,This is a hand.,he; ringa; tēnei,He X tēnei
15,He kēkē tēnei.,This is an armpit.,he; kēkē; tēnei,He X tēnei
16,He nui te waewae.,The foot is big.,he; nui; te; waewae,He ADJ te X
17,Kei hea te manu?,Where is the bird?,kei; hea; te; manu,
18,Kei te whare te manu.,The bird is at the house.,kei; te; whare; manu,Kei PLACE te X
19,Kei te kura te kurī.,The dog is at the school.,kei; te; kura; kurī,Kei PLACE te X
20,He manu tēnei.,This is a bird.,he; manu; tēnei,He X tēnei
21,He kurī nui tēnei.,This is a big dog.,he; kurī; nui; tēnei,He X tēnei
22,He ngeru tērā.,That over there is a cat.,he; ngeru; tērā,He X tēnei
23,He kākā tērā.,That over there is a kākā parrot.,he; kākā; tērā,He X tēnei
24,He kai tēnei.,This is food.,he; kai (food); tēnei,He X tēnei
25,Kei te pai.,It's fine.,kei te; pai,Kei te VERB
26,Kei te kai.,Eating.,kei te; kai,Kei te VERB
27,Kei te kai te ngeru.,The cat is eating.,kei te; kai; te; ngeru,Kei te VERB
28,He pai te keke.,The cake is good.,he; pai; te; keke,He ADJ te X
29,He whare tēnei.,This is a house.,he; whare; tēnei,He X tēnei
30,He kura tērā.,That over there is a school.,he; kura; tērā,He X tēnei
31,Kei hea te ngeru?,Where is the cat?,kei; hea; te; ngeru,
32,"Kia ora, e hoa mā.","Hello, friends.",kia ora; e; hoa; mā,
33,"Mōrena, e Mere.","Good morning, Mere.",mōrena; e; Mere,
34,Ka kite anō.,See you again.,ka kite; anō,
35,Kei te inu te ngeru i te wai.,The cat is drinking the water.,kei te; inu; te; ngeru; i; wai,Kei te VERB
36,Kei te moe te kurī.,The dog is sleeping.,kei te; moe; te; kurī,Kei te VERB
