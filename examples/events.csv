judge,routine,score,event
Alvarez,Mia,9.3,vault
Brandt,Mia,9.1,vault
Chen,Mia,9.4,vault
Alvarez,Noor,8.7,vault
Brandt,Noor,8.6,vault
Chen,Noor,8.7,vault
Alvarez,Ines,9.1,vault
Brandt,Ines,8.8,vault
Chen,Ines,9.2,vault
Dube,Mia,8.0,beam
Eze,Mia,7.9,beam
Fox,Mia,7.8,beam
Dube,Noor,7.1,beam
Eze,Noor,7.3,beam
Fox,Noor,7.0,beam
Dube,Ines,7.7,beam
Eze,Ines,7.7,beam
Fox,Ines,7.6,beam
