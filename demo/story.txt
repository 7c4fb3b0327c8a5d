PORT ELLIS, Ore. (AP) — A freight barge struck the Harbor St. bridge at 4:15 a.m. Tuesday, closing the town's only road to the mainland. No one was hurt.

"We heard a bang. Then the whole deck shook," said Dr. Ann B. Lee, who was driving to work. "I just kept going."

Police arrested the barge's pilot, J. R. Moss, 52. He has not been charged.

Repairs could cost $3.5 million, the U.S. Army Corps of Engineers said. The bridge carries 12,000 cars a day and was last inspected on Jan. 5.

“We will rebuild. Count on it.” That was the promise from Gov. Inés Díaz, who is due in town on Wednesday.
