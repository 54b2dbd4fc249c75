~~~~~~~~~~~~~~~~~~~~~~~~~~~~~~~~~~~~~~~~
~~~~~~~~~~~~~~~~~~~~~~~~~~~~~~~~~~~~~~~~
~~~~~~.............~~~~~~~~~~~~~~~~~~~~~
~~~~...***********...~~~~.......~~~~~~~~
~~~..***************......*****....~~~~~
~~~.******^^^^^^^****...***********..~~~
~~..*****^^^^^^^^^^*******^^^^^^****.~~~
~~.******^^******^^******^^^^^^^^***..~~
~~.******^^**2***^^***********^^^****.~~
~~.******^^******^^****~~~*****^*****.~~
~~..*****^^^^*^^^^^***~~~~~****^****..~~
~~~.******^^^*^*******~~~~~****^****.~~~
~~~..********F*********~~~*********..~~~
~~~~..*****************.~.*****3**..~~~~
~~~~~...***********.....~...*****..~~~~~
~~~~~~~....1......~~~~..~.~........~~~~~
~~~~~~~~~.......~~~~~~~~~~~~~~~~.~~~~~~~
~~~~~~~~~~~~~~~~~~~~~~~~~~~~~~~W.W~~~~~~
~~~~~~~~~~~~~~~~~~~~~~~~~~~~~~~~.~~~~~~~
~~~~~~~~~~~~~~~~~~~~~~~~~~~~~~.....~~~~~
~~~~~~~~~~~~~~~~~~~~~~~~~~~~~...4...~~~~
~~~~~~~~~~~~~~~~~~~~~~~~~~~~~~.....~~~~~
~~~~~~~~~~~~~~~~~~~~~~~~~~~~~~~~~~~~~~~~

1 = Landing
2 = Hidden valley
3 = Cabin
4 = Wreck
