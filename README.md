# Labels with hidden checks

An HTTP service for sorting short texts into categories. It measures each labeler on hidden test
items, and collects more opinions only where the weighted answers remain uncertain.
