# Guided Paddling Days

An HTTP service that counts a sea kayaking outfitter's trips against its coastal permits.
