# Hair, Makeup and Wardrobe

An HTTP service that tells each free artist on a film set which actor to take next.
