// Places a press brake's backgauge fingers for each bend of a part.

pub module

must not panic

part setup, flange, finger
