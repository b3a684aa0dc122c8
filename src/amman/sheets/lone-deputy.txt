- - - - - - - - - - - - - - - - - - - - - -
PHONE TREE
Rania Haddad, tel 06 555 0101

You have the news first.

Then call, in this order:
1. Huda Nasser, tel 06 555 0102 (Arabic)
2. Omar Khalil, tel 06 555 0103 (Arabic)
   Only if no answer, call:
   2.1. Claire Dubois, tel 06 555 0104
        (English)
        Only if no answer, call:
      2.1.1. Their deputy, Idriss Mahamat,
             tel 06 555 0105 (Arabic)
             If they answer, hand over no
             calls.
   2.2. Samir Qasem, tel 06 555 0106
        (Arabic)
3. Tom Okello, tel 06 555 0107 (English)
   Only if no answer, call:
   3.1. Maria Santos, tel 06 555 0108
        (English)
   3.2. Anil Thapa, tel 06 555 0109
        (English)
4. Layla Mansour, tel 06 555 0110 (Arabic)
   Only if no answer, call:
   4.1. Nour Saleh, tel 06 555 0111 (Arabic)
   4.2. Yousef Darwish, tel 06 555 0112
        (Arabic)
        Only if no answer, call:
      4.2.1. Dilan Hasan, tel 06 555 0113:
             no shared language. Tell the
             coordinator.
      4.2.2. Faris Obeidat, tel 06 555 0114
             (Arabic)
             If no answer, tell the
             coordinator.
- - - - - - - - - - - - - - - - - - - - - -
PHONE TREE
Huda Nasser, tel 06 555 0102

If everyone answers, you'll hear by minute 3
from Rania Haddad, tel 06 555 0101

You have nobody to call.
- - - - - - - - - - - - - - - - - - - - - -
- - - - - - - - - - - - - - - - - - - - - -
PHONE TREE
Omar Khalil, tel 06 555 0103

If everyone answers, you'll hear by minute 6
from Rania Haddad, tel 06 555 0101

Then call, in this order:
1. Claire Dubois, tel 06 555 0104 (English)
   Only if no answer, call:
   1.1. Their deputy, Idriss Mahamat,
        tel 06 555 0105 (Arabic)
        If they answer, hand over no calls.
2. Samir Qasem, tel 06 555 0106 (Arabic)
- - - - - - - - - - - - - - - - - - - - - -
PHONE TREE
Claire Dubois, tel 06 555 0104

If everyone answers, you'll hear by minute 9
from Omar Khalil, tel 06 555 0103

Then call, in this order:
1. Idriss Mahamat, tel 06 555 0105 (French)
- - - - - - - - - - - - - - - - - - - - - -
PHONE TREE
Idriss Mahamat, tel 06 555 0105

If everyone answers, you'll hear by minute
12 from Claire Dubois, tel 06 555 0104

AS DEPUTY
You stand in for Claire Dubois. There are no
calls to hand you.

You have no calls of your own.
- - - - - - - - - - - - - - - - - - - - - -
PHONE TREE
Samir Qasem, tel 06 555 0106

If everyone answers, you'll hear by minute
12 from Omar Khalil, tel 06 555 0103

You have nobody to call.
- - - - - - - - - - - - - - - - - - - - - -
PHONE TREE
Tom Okello, tel 06 555 0107

If everyone answers, you'll hear by minute 9
from Rania Haddad, tel 06 555 0101

Then call, in this order:
1. Maria Santos, tel 06 555 0108 (English)
2. Anil Thapa, tel 06 555 0109 (English)
- - - - - - - - - - - - - - - - - - - - - -
- - - - - - - - - - - - - - - - - - - - - -
PHONE TREE
Maria Santos, tel 06 555 0108

If everyone answers, you'll hear by minute
12 from Tom Okello, tel 06 555 0107

You have nobody to call.
- - - - - - - - - - - - - - - - - - - - - -
PHONE TREE
Anil Thapa, tel 06 555 0109

If everyone answers, you'll hear by minute
15 from Tom Okello, tel 06 555 0107

You have nobody to call.
- - - - - - - - - - - - - - - - - - - - - -
PHONE TREE
Layla Mansour, tel 06 555 0110

If everyone answers, you'll hear by minute
12 from Rania Haddad, tel 06 555 0101

Then call, in this order:
1. Nour Saleh, tel 06 555 0111 (Arabic)
2. Yousef Darwish, tel 06 555 0112 (Arabic)
   Only if no answer, call:
   2.1. Dilan Hasan, tel 06 555 0113: no
        shared language. Tell the
        coordinator.
   2.2. Faris Obeidat, tel 06 555 0114
        (Arabic)
        If no answer, tell the coordinator.
- - - - - - - - - - - - - - - - - - - - - -
PHONE TREE
Nour Saleh, tel 06 555 0111

If everyone answers, you'll hear by minute
15 from Layla Mansour, tel 06 555 0110

You have nobody to call.
- - - - - - - - - - - - - - - - - - - - - -
PHONE TREE
Yousef Darwish, tel 06 555 0112

If everyone answers, you'll hear by minute
18 from Layla Mansour, tel 06 555 0110

Then call, in this order:
1. Dilan Hasan, tel 06 555 0113 (Kurdish)
2. Faris Obeidat, tel 06 555 0114 (Arabic)
   Only if no answer, call:
   2.1. Salma Zoubi, tel 06 555 0115
        (Arabic)
- - - - - - - - - - - - - - - - - - - - - -
- - - - - - - - - - - - - - - - - - - - - -
PHONE TREE
Dilan Hasan, tel 06 555 0113

If everyone answers, you'll hear by minute
21 from Yousef Darwish, tel 06 555 0112

You have nobody to call.
- - - - - - - - - - - - - - - - - - - - - -
PHONE TREE
Faris Obeidat, tel 06 555 0114

If everyone answers, you'll hear by minute
24 from Yousef Darwish, tel 06 555 0112

Then call, in this order:
1. Salma Zoubi, tel 06 555 0115 (Arabic)
- - - - - - - - - - - - - - - - - - - - - -
PHONE TREE
Salma Zoubi, tel 06 555 0115

If everyone answers, you'll hear by minute
27 from Faris Obeidat, tel 06 555 0114

You have nobody to call.
- - - - - - - - - - - - - - - - - - - - - -
