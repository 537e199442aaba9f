// Defines the terms that the library's claims use, with a file for each topic in agreement/.
// It calls none of the code that it judges. Keep it that way, or one slip would change both.
part agreement/entries, agreement/terms, agreement/policy, agreement/prices, agreement/lessons
part agreement/make_ups, agreement/payments, agreement/refusals, agreement/later_records
part proofs/entries, proofs/cutoffs

import time { Date }
import ./calendar { Calendar, Weekday }
import ./installments { Installment, Plan }
import ./lessons { Lesson }
import ./money { Price }
import ./policy { Ending }
import ./student { Change, MakeUp, Payment, Student }
import ./studio { Billing, ChangeKind, Minutes, Rate, Studio }
import ./terms { Terms }
import ./timeline { Enrollment, Timeline }
import ./tuition { Settlement, Tally }
