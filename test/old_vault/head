{"change_count":2}
493b9285c2fc9d82e135bee495fb393a66a751faac794ab10fb4dddde748e411
