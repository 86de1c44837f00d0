Suggested: cattle,hay,steel at up to 80 km/h, with load transfer within 60% and grip used within 60%.
At that speed its tail can swing 0.38 m out of its lane.

Showing 6 of 6 orders, measured at 80 km/h.
Each measure is the worst of: lane-change, swerve, flick, kangaroo, doze.

Order             Speed  Growth   Swing  Off lane  Last  Worst  Grip  First failure
cattle,hay,steel     80   2.27x  0.88 m    0.38 m   52%    53%   45%  100 km/h, lane-change: steel lifts a wheel
hay,cattle,steel     80   2.27x  0.89 m    0.39 m   52%    59%   45%  100 km/h, lane-change: cattle lifts a wheel
steel,cattle,hay     75   2.27x  0.89 m    0.39 m   74%    74%   45%  90 km/h, lane-change: hay lifts a wheel
cattle,steel,hay     75   2.27x  0.89 m    0.39 m   74%    74%   45%  90 km/h, lane-change: hay lifts a wheel
steel,hay,cattle     70   2.31x  0.89 m    0.39 m   82%    82%   46%  85 km/h, lane-change: cattle lifts a wheel
hay,steel,cattle     70   2.32x  0.89 m    0.39 m   82%    82%   46%  85 km/h, lane-change: cattle lifts a wheel

Speed is the order's own suggested km/h. Last and Worst are the load transfer of the last
trailer and of any axle. At 100% a wheel lifts.
Grip is the most of its grip that any axle uses. At 90% it slides.
