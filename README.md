# Level Tuition Resettled

A library, with a small command, that resets a music student's equal monthly payments when the
weekday, lesson length or leaving date changes after the year has begun.
