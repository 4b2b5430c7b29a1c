ID,Name,City
1,Ada,Oslo
2,Bo,Rome
3,Cy,Oslo
