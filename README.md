# clusters
A keyed collection of spans that keeps track of the clusters formed by chains of overlap.
