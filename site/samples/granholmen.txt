~~~~~~~~~~~~~~~~~~~~~~~~~~~~~~~~~~~~~~~~~~~~
~~~~~~~~~~~~~~~~~~~~~~~~~~~~~~~~~~~~~~~~.~~~
~~~~~~~~~~~~~~~*******~~~~~~~~~~~~~~~~~~~~~~
~~~~~~~~~~~*************~~~~~~~~~~~...~~~~~~
~~~*~~~~~*****************~~~~~~~..***..~~~~
~~~~~~~~******^^^^^*********~~~~~.**RR*.~~~~
~~~~~~~******^^^^^^^^********~~~~.**RR*..~~~
~~~~~~*****^^^^^*^^^^^********~~~..*3**.~~~~
~~~~~*****^^^^^^^^^^^^********~~~~.....~~~~~
~~~~~******^^^^^^^^^^****^*****~~~~.~~~~~~~~
~~~~********^^^2^^^************~~~~.~~~~~~~~
~~~~***~********************....~~~.~~~~~~~~
~~~~*******************FF*****......~~~~~~~~
~~~~~*********.*******~WW~******....~~~~~~~~
~~~~~..**************~~~~~~******..~~~~~~~~~
~~~~...***************~~~~~*******.~~~~^~~~~
~~~~....****************~~********~~~~~~~~~~
~~~~.....****^^^^^^*****~*********~~~~~~~~~~
~~~~~.....**************~********~~~~~~~~~~~
~~~~~..1....***********.~.*****~~~~~~^^^^~~~
~~~~~~.........*****....~...*~~~~~~~^^^^^^~~
~~~~~~~SS...*...........~....~~~~~~~^^^^^^~~
~~~~~~~SS~~~......~~~~..~..........~~^^^^~~~
~~~~~~~SS~~~~~~~~~~~~~~~~~~~~~~~~~~~~~~~~~~~
~~~~~~~~~~~~~~~~.~~~~~~~~~~~~~~~~~~~~~~~~~~~
~~~~~~~~~~~~~~~~~~~~~~~~~~~~~~~~~~~~~~~~~~~~

1 = Camp
2 = Mine
3 = Lighthouse
