judge,routine,score
Alvarez,Mia beam,8.6
Brandt,Mia beam,8.3
Chen,Mia beam,8.8
Alvarez,Noor beam,7.9
Brandt,Noor beam,7.4
Dube,Noor beam,7.7
Chen,Noor beam,8.0
Brandt,Ines floor,8.9
Dube,Ines floor,9.0
Alvarez,Yuki floor,8.1
Chen,Yuki floor,8.5
Dube,Yuki floor,8.3
Chen,Sara vault,9.3
